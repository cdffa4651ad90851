// Makes the different addresses of one page into one name.
import unicode

// Drops the site's name, the query, the place on the page and a closing slash. A fragment such as
// "#/cart" or "#!/cart" is kept, since that's how some shops name their pages, and so is anything
// that isn't an address at all, such as "Need help?".
pub fn tidy(written: Str) -> Text {
  page = without_bare_site(written)
  is_full = page.starts_with("https://") or page.starts_with("http://")
  if not is_full and not page.starts_with("/") { return page }

  (address, fragment) = page.cut('#')
  var path = address.cut('?').0
  if is_full { path = without_site(path) }
  if fragment is some(route) and (route.starts_with("/") or route.starts_with("!/")) {
    return "{path}#{without_closing_slash(route.cut('?').0)}"
  }

  without_closing_slash(path)
}

// Drops a site's name that has no "https://" before it, as in "shop.example:8080/cart".
fn without_bare_site(page: Str) -> Str {
  slash = page.find('/') else return page
  (name, port) = page[..slash].cut(':')
  if not name.has('.') { return page }
  if port is some(digits) and (digits.is_empty() or not digits.bytes.all(it => it.is_digit())) {
    return page
  }

  for char in name.chars {
    if not (unicode.is_letter(char) or char.is_digit() or char is '.' | '-') { return page }
  }

  page[slash..]
}

fn without_closing_slash(path: Str) -> Str {
  if path.size > 1 { path.strip_suffix("/") else path } else { path }
}

fn without_site(address: Str) -> Str {
  rest = address.cut_text("://").1 else address
  rest[(rest.find('/') else return "/")..]
}

expect tidy("https://shop.example/cart/?utm_source=mail#top") == "/cart"
expect tidy("https://shop.example") == "/" and tidy("http://shop.example?from=/ad") == "/"
expect tidy("https://shop.example/#/cart?step=2") == "/#/cart"
expect tidy("/") == "/" and tidy("Need help?") == "Need help?"
expect tidy("https://shop.example/#!/cart") == "/#!/cart"
expect tidy("shop.example/out/https://other.example/a") == "/out/https://other.example/a"

test "each page has one name, and its own, however its address is written" {
  (site, mark) =
    (each("", "https://shop.example", "shop.example"), each("/", "/#/", "/#!/", "/shop/#/"))
  ending = each("", "/", "?from=mail", "/?from=mail")
  expect tidy("{site}{mark}cart{ending}") == tidy("{mark}cart")
  expect tidy("{site}{mark}cart{ending}") != tidy("{mark}shipping")
}

test "a site's name is dropped however it's spelled, and nothing else is" {
  pieces: List<Text> = ["", ".", "shop", "WWW", "42", "bücher", "-", " ", "_", "?", "#", "@", "€"]
  strays = pieces[7..]
  (port, is_port) = each(("", true), (":8080", true), (":", false), (":8a", false), (":1.5", false))
  path = each("/", "/cart/?from=a.b/c", "/#/cart")
  for first in pieces {
    for second in pieces {
      for third in pieces {
        name = [first, second, third]
        is_site = is_port and name.has(".") and not name.any(piece => strays.has(piece))
        page = "{name.join("")}{port}{path}"
        if page != path {
          expect tidy(page) == if is_site { tidy(path) } else { page }
        }

        expect tidy("{name.join("")}{port}") == "{name.join("")}{port}"
      }
    }
  }
}
