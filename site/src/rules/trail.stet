// A trail is the sequence of pages that someone is asking about.
import json { Json }

// How a step follows the one before it. A loose link lets other pages fall between the two.
pub type Link = direct | loose
pub Link is Json

// The end at which a trail grows.
pub type Side = before | after

// `links[i]` joins `pages[i]` to `pages[i + 1]`. A page here may be a group, named by its pattern.
pub data Trail { pages: List<Text>, links: List<Link> } where pages.size == links.size + 1
pub Trail is Json

pub fn Trail.new(page: Str) -> Trail { Trail { pages: [page], links: [] } }

pub fn Trail.size(self) -> Size { @pages.size }

pub fn Trail.end(self, side: Side) -> Str {
  match side {
    :before => @pages[0]
    :after => @pages[@links.size]
  }
}

pub fn Trail.extended(self, side: Side, link: Link, page: Str) -> Trail {
  claim result.size() == @size() + 1 and result.end(side) == page
  claim if side == :before {
    result.links[0] == link and result.pages[1..] == @pages and result.links[1..] == @links
  } else {
    result.links[@links.size] == link
      and result.pages[..@size()] == @pages
      and result.links[..@links.size] == @links
  }

  match side {
    :before => Trail { pages: [Text(page)] + @pages, links: [link] + @links }
    :after => Trail { pages: @pages + [Text(page)], links: @links + [link] }
  }
}

// The trail as far as one of its steps.
pub fn Trail.through(self, step: Size) -> Trail {
  require step < @pages.size
  claim result.pages == @pages[..step + 1] and result.links == @links[..step]

  Trail { pages: @pages[..step + 1], links: @links[..step] }
}

// Taking out a middle step leaves a loose link, since that page still falls between its neighbors.
pub fn Trail.without(self, step: Size) -> Trail {
  require step < @pages.size, @pages.size > 1
  claim result.pages == @pages[..step] + @pages[step + 1..]
  claim every at, link in result.links {
    link
      == if at < step - 1 { @links[at] } else if at == step - 1 { :loose } else { @links[at + 1] }
  }

  pages = @pages[..step] + @pages[step + 1..]
  if step == 0 { return Trail { pages, links: @links[1..] } }
  if step == @links.size { return Trail { pages, links: @links[..step - 1] } }
  Trail { pages, links: @links[..step - 1] + [Link.loose] + @links[step + 1..] }
}

pub fn Trail.with_link_switched(self, at: Size) -> Trail {
  require at < @links.size
  claim result.pages == @pages
  claim every other, link in result.links { (link != @links[other]) == (other == at) }

  var links = @links
  links[at] = if links[at] == :direct { :loose } else { :direct }
  Trail { pages: @pages, links }
}

// The trail on one line, as in "/cart → /shipping … /checkout".
pub fn Trail.text(self) -> Text {
  var text = @pages[0]
  for at, link in @links {
    text.add(if link == :direct { " → " } else { " … " })
    text.add(@pages[at + 1])
  }

  text
}
