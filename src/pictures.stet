// The picture in the middle of a plate. Each is drawn around (0, 0), within `radius` of it.
import markup
import ./glazes { Glaze }

pub const radius = 36.0

pub type Picture = bird | boat | butterfly | fish | flower | sun | tree | turtle

// Shapes have the accent color and a dark outline, unless they say otherwise.
pub fn Picture.draw(self, glaze: Glaze) -> Html {
  shapes = match self {
    :bird => bird(glaze)
    :boat => boat(glaze)
    :butterfly => butterfly(glaze)
    :fish => fish(glaze)
    :flower => flower(glaze)
    :sun => sun(glaze)
    :tree => tree(glaze)
    :turtle => turtle(glaze)
  }

  "<g fill='{glaze.accent}' stroke='{glaze.main}' stroke-width='1'>{shapes}</g>"
}

fn around(count: Int, shape: Html) -> List<Html> {
  var copies = List<Html>()
  for i in 0..count {
    copies.push("<g transform='rotate({360 * i / count})'>{shape}</g>")
  }

  copies
}

fn mirrored(half: Html) -> Html { "{half}<g transform='scale(-1 1)'>{half}</g>" }

fn bird(glaze: Glaze) -> Html {
  """
    <path d='M-24 22Q0 17 25 21M0 10L-1 19M6 10L7 19' fill='none' stroke-width='1.5'/>
    <path d='M14 20Q16 12 25 12Q23 19 14 20M-12 20Q-8 29 1 28Q-2 21 -12 20'/>
    <path d='M-10 3L-32 -1L-27 -6L-30 -12L-23 -12L-22 -19L-7 -4Z' fill='{glaze.main}'/>
    <path d='M21 -19L29 -15L21 -12Z' fill='{glaze.main}'/>
    <path d='M11 -23L5 -29M13 -23L11 -31' fill='none' stroke-width='1.4'/>
    <path d='M-16 -4Q0 -4 5 -16C8 -27 23 -25 22 -14C22 0 16 12 2 12Q-11 11 -16 -4Z'/>
    <path d='M-11 -2Q3 -9 11 -5Q13 5 3 6Q-5 6 -11 -2Z' fill='{glaze.ground}'/>
    <path d='M-4 -1L7 -3M-1 2L7 1' fill='none' stroke-width='0.7'/>
    <circle cx='15.5' cy='-17' r='1.2' fill='{glaze.main}'/>
    """
}

fn boat(glaze: Glaze) -> Html {
  """
    <path d='M0 -31V10' stroke-width='1.5'/>
    <path d='M0 -31L10 -28L0 -25Z' fill='{glaze.main}'/>
    <path d='M2.5 -23Q20 -12 22 5H2.5Z'/>
    <path d='M-2.5 -20Q-8 -6 -21 5H-2.5Z' fill='{glaze.ground}'/>
    <path d='M-27 9H28Q24 18 16 20H-17Q-24 17 -27 9Z' fill='{glaze.main}'/>
    <path d='M-12 14h.1M0 14h.1M12 14h.1' stroke='{glaze.ground}' stroke-width='3.6'/>
    <path d='M-24 22q4 4 8 0q4 4 8 0q4 4 8 0q4 4 8 0q4 4 8 0q4 4 8 0M-16 28q4 4 8 0q4 4 8 0q4 4 8 0
      q4 4 8 0M-26 -12q2 -3 5 0q2 -3 5 0M-20 -20q2 -3 4 0q2 -3 4 0' fill='none'/>
    <circle cx='22' cy='-18' r='3.5'/>
    """
}

fn butterfly(glaze: Glaze) -> Html {
  half: Html = """
    <path d='M1 1C28 -2 27 24 15 25C6 25 2 12 1 1Z' fill='{glaze.main}'/>
    <path d='M1 -3C8 -24 27 -27 29 -15C30 -3 17 4 1 2Z'/>
    <circle cx='19' cy='-12' r='5.5' fill='{glaze.ground}'/>
    <circle cx='19' cy='-12' r='2' fill='{glaze.main}'/>
    <circle cx='14' cy='15' r='4.5' fill='{glaze.ground}'/>
    <circle cx='9' cy='-4' r='1.2' fill='{glaze.main}'/>
    <path d='M0 -13Q2 -25 7 -27q3 0 2 3' fill='none'/>
    """
  """
    {mirrored(half)}
    <ellipse cy='3' rx='2.2' ry='14' fill='{glaze.main}'/>
    <circle cy='-12' r='2.8' fill='{glaze.main}'/>
    """
}

fn fish(glaze: Glaze) -> Html {
  """
    <path d='M-15 0L-30 -13Q-26 0 -30 13ZM-9 -9Q-8 -24 10 -13ZM-6 10Q-5 22 7 13Z' fill='{glaze.main}'/>
    <path d='M-20 0C-6 -19 18 -19 30 0C18 19 -6 19 -20 0Z'/>
    <path d='M15 -12Q8 0 15 12C22 9 27 5 30 0C27 -5 22 -9 15 -12Z' fill='{glaze.ground}'/>
    <path d='M6 -11q-5 3.7 0 7.3q-5 3.7 0 7.3q-5 3.7 0 7.3M-1 -8q-5 4 0 8q-5 4 0 8M-8 -4q-5 4 0 8
      M30 0l-5 2M-15 25q4 -4 8 0t8 0t8 0t8 0' fill='none'/>
    <circle cx='20' cy='-3' r='1.5' fill='{glaze.main}'/>
    <g fill='{glaze.ground}'>
      <circle cx='25' cy='-15' r='1.6'/><circle cx='19' cy='-22' r='2.2'/>
      <circle cx='10' cy='-27' r='3'/>
    </g>
    """
}

fn flower(glaze: Glaze) -> Html {
  leaf: Html =
    "<path d='M0 -12Q-9 -24 0 -33Q9 -24 0 -12Z' fill='{glaze.main}' transform='rotate(30)'/>"
  petal: Html = """
    <path d='M0 -5C-22 -22 -7 -33 0 -28C7 -33 22 -22 0 -5Z'/>
    <path d='M0 -10V-20M0 -10L-4 -18M0 -10L4 -18' stroke-width='0.7'/>
    """
  seed: Html = "<circle cy='-5' r='0.6' fill='{glaze.main}'/>"
  "{around(6, leaf)}{around(6, petal)}<circle r='8.5' fill='{glaze.ground}'/>{around(8, seed)}<circle r='2'/>"
}

fn sun(glaze: Glaze) -> Html {
  rays: Html = """
    <path d='M-4 -19L0 -33L4 -19Z' fill='{glaze.main}'/>
    <path d='M-3 -19Q-4 -24 0 -29Q4 -24 3 -19Z' transform='rotate(18)'/>
    """
  half_face: Html = """
    <circle cx='6.5' cy='-4' r='1.5' fill='{glaze.main}'/>
    <circle cx='11.5' cy='3' r='2.8' fill='{glaze.ground}' stroke='none'/>
    <path d='M3.5 -9Q7 -11.5 10.5 -8M0 11Q5 11 8 6.5M0 3Q2 3 2.5 1.5' fill='none'/>
    """
  "{around(10, rays)}<circle r='19'/>{mirrored(half_face)}"
}

fn tree(glaze: Glaze) -> Html {
  half: Html = """
    <path d='M0 -30Q9 -34 14 -25Q25 -25 24 -15Q33 -8 26 0Q26 11 14 9Q8 14 0 10'/>
    <path d='M0 4Q8 2 14 -5M0 -6Q5 -9 7 -16' fill='none' stroke-width='1.8'/>
    <path d='M0 -18Q1 15 4 23L8 26H0Z' fill='{glaze.main}'/>
    <path d='M0 26H20M14 26l-1 -4M16 26l2 -4' fill='none'/>
    <g fill='{glaze.ground}'>
      <circle cx='19' cy='-10' r='2.6'/><circle cx='9' cy='-21' r='2.6'/>
      <circle cx='19' cy='2' r='2.6'/>
    </g>
    """
  mirrored(half)
}

fn turtle(glaze: Glaze) -> Html {
  flippers: Html = """
    <path d='M9 -14Q26 -23 31 -3Q22 -10 14 -6ZM10 14Q22 16 20 26Q11 26 6 18Z' fill='{glaze.main}'/>
    """
  seam: Html = "<path d='M0 -8V-17'/>"
  """
    {mirrored(flippers)}
    <path d='M-2.5 20L0 29L2.5 20Z' fill='{glaze.main}'/>
    <ellipse cy='-24' rx='6' ry='8' fill='{glaze.main}'/>
    <path d='M-3 -27h.1M3 -27h.1' stroke='{glaze.ground}' stroke-width='2'/>
    <g transform='translate(0 1) scale(1 1.15)'>
      <circle r='17.5' fill='{glaze.ground}'/><circle r='14'/>{around(6, seam)}
      <path d='M0 -8L7 -4V4L0 8L-7 4V-4Z' fill='{glaze.ground}'/>
    </g>
    """
}
