# Reviews

## 2027-01-09, at f89545b

I read the code and its claims, and used the built page in Chromium. Its steps and neighbors agreed
with a brute-force count of my own after each of 264 random actions, with ties, newest-first logs,
groups, merging and reloads. I also tried some 30 odd exports, double clicks, replacing events and
getting them back, the download, storage, the keys, a phone's width and two 50 MB files. I found no
fault in the counting itself.

### Bugs, worst first

Each begins on a fresh page.

1. **An address without `https://` keeps its query, so visits go uncounted, with no warning.** Paste
   this, and leave "Ignore the site's name and the ?query in addresses" ticked.

       visitor,time,page
       a,2026-12-03 09:00,shop.example/shipping?utm_source=mail
       a,2026-12-03 09:01,shop.example/thanks
       b,2026-12-03 09:00,shop.example/shipping

   The box promises "2 visits saw /shipping. 50% later bought", which is what you get with
   `https://` in front. The page says "1 visit saw shop.example/shipping. 0% later bought."

2. **Viewing a screen called `purchase` counts as buying, though its type says it's a view.**

       visitor,time,screen,event
       a,2026-12-03 09:00,shipping,screen_view
       a,2026-12-03 09:01,purchase,screen_view
       b,2026-12-03 09:00,shipping,screen_view
       b,2026-12-03 09:01,receipt,order_completed

   Only b has a purchase event, so 50% later bought. The page says 100%, with no warning. It lists
   both visits as "shipping, purchase", so no choice of purchase pages can tell them apart.

3. **A small file is lost on a reload if something large was pasted earlier.** Paste and load 3 MB
   of events, then open and load a different 3 MB file, and reload. README.md says that events of up
   to about 5 MB outlast a reload, and in a new tab that file does. Here the page says that the
   browser has no room, and the reload brings back the sample. After a 5.6 MB paste, even a file of
   two events is lost.

4. **The headline contradicts itself at a real shop's rates.** Load 60,000 visits, of which 20,000
   saw /shipping. Let 340 of those later buy, and 1,100 of the rest. That's 1.7% against 2.4%, and a
   reader has to be able to see the difference. The page says "2% later bought. That's lower than
   the 2% of all visits that bought. Allowing for chance, the rate is likely 2% to 2%."

5. **With a group, the notice about order appears where the order decides nothing.** Give one
   visitor /checkouts/1/pay and then /checkouts/1/thank_you, both at `2026-12-03 09:00`. Add the
   group `/checkouts/**`, and start from it. The visit later bought with its lines in either order,
   so there should be no notice. The page says "In 1 visit, only the order of the lines decides
   whether they later bought", with merging on or off.

### For the owner to decide

README.md names these gaps. I tried each, and each can hurt.

- **Visits with very many purchases freeze the page for minutes.** Ten monitors that each go through
  /cart, /shipping and /thanks every minute for 30 days make a 36 MB file. Loading it took 111 s and
  a flip of the switch 11 s, and I gave up on a step after 200 s. With one monitor among 10,000
  other visits (4.8 MB), loading and a step each took 10 or 11 s.
- **A choice of purchase pages gives way to the guess, with no notice.** Choose /done and
  /paypal-done, then load a week with no /paypal-done. /thanks-for-subscribing became the purchase,
  and the rate was 25% for a true 75%. The guess also takes /purchase-policy over /thank-you.
- **An edited list of per-order pages misses new orders.** After I added one page to the guess, a
  longer export showed 50% for a true 100%.
- **One later line stops a newest-first log from being reversed.** Take one visitor's lines
  /shipping 09:05, /thanks 09:05 and /cart 09:00. The purchase comes before /shipping, and isn't
  credited. Append one line of theirs from the next day, and it is. The notice shows on /shipping,
  but on /cart the neighbor changes from /thanks to /shipping without one.
- **Overlapping exports can credit an earlier purchase.** /thanks and then /shipping in the same
  minute, pasted twice, count as "later bought". The notice about order does show.
- **A visitor called `anonymous` joins strangers,** so one's purchase is credited to another's
  trail.
- **Local times across a change of the clocks** split a visit. One that went from 01:58 to 01:02
  lost its purchase.
- **"New sample" discards your trail,** with no notice or Undo. Loading your events again doesn't
  bring it back.

It doesn't name these, though an owner might accept them.

- **Correcting one field freezes the other guesses** for later exports with the same header. After
  I chose the visitor's column for `12/12/2026`, the next export's `13/12/2026` was left out as
  unreadable. After one whose event types were all blank, the next one's purchases were page views.
  A new tab reads those dates and types rightly.
- **Some wrong guesses show only in the preview.** Under `id,visit_id,time,page` the row's number is
  the visitor. A type column headed `name` is ignored. A date and hour such as `2026120309` is read
  as Unix time, in 2034, so views a week apart were one visit.
- **On a phone, neighbors with long addresses look the same.** Two products both read
  "/collections/womens-…", and with six neighbors or fewer there's no "See all pages".
