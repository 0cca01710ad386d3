import markup

// The sizes of paper that pages are drawn for, in millimeters.
pub table Paper | width: F64 | height: F64 {
  a4            | 210.0      | 297.0
  letter        | 215.9      | 279.4
}

pub table Paper.other(self) -> Paper {
  :a4     => :letter
  :letter => :a4
}

// Without this, a browser adds margins of its own, and the page no longer prints at actual size.
pub fn Paper.print_style(self) -> Html {
  match self {
    :a4 => "<style>@page \{ size: A4; margin: 0 }</style>"
    :letter => "<style>@page \{ size: letter; margin: 0 }</style>"
  }
}
