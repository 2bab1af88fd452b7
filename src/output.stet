// An output is an opening, a piece for each form, and a closing.
import ./form { Form }
import ./html_pages
import ./json_lines
import ./protocol { Header }
import ./session { Ending }
import ./text_pages

pub type Format = text | html | json

pub fn Format.opening(self, header: Header) -> Text {
  match self {
    :text => text_pages.opening(header)
    :html => html_pages.opening(header).into_text()
    :json => json_lines.opening(header)
  }
}

pub fn Format.form(self, submitted: Form) -> Text {
  match self {
    :text => text_pages.page(submitted)
    :html => html_pages.page(submitted).into_text()
    :json => json_lines.listing(submitted)
  }
}

pub fn Format.closing(self, ending: Ending) -> Text {
  match self {
    :text => "\n{ending.summary()}\n"
    :html => html_pages.closing(ending).into_text()
    :json => json_lines.closing(ending)
  }
}
