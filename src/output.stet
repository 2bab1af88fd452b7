// An output is an opening, a piece for each form, and a closing. A search also names each session
// before its forms, and lists its gaps before the closing.
import ./csv_rows
import ./ending { Ending }
import ./findings { Findings }
import ./form { Form }
import ./html_pages
import ./json_lines
import ./protocol { Header }
import ./text_pages
import ./wording

pub type Format = text | html | json | csv

pub fn Format.opening(self, header: Header) -> Text {
  match self {
    :text => text_pages.opening(header.name())
    :html => html_pages.opening(header.name()).into_text()
    :json => json_lines.opening(header)
    :csv => csv_rows.opening
  }
}

pub fn Format.form(self, submitted: Form, path: Str) -> Text {
  match self {
    :text => text_pages.page(submitted)
    :html => html_pages.page(submitted).into_text()
    :json => json_lines.listing(submitted)
    :csv => csv_rows.listing(submitted, path)
  }
}

pub fn Format.closing(self, ending: Ending, path: Str) -> Text {
  match self {
    :text => "\n{wording.summary(ending)}\n"
    :html => html_pages.closing_line(wording.summary(ending), ending.damage is none).into_text()
    :json => json_lines.closing(ending)
    :csv => csv_rows.closing(ending, path)
  }
}

pub fn Format.search_opening(self) -> Text {
  match self {
    :text => text_pages.opening(wording.search_title)
    :html => html_pages.opening(wording.search_title).into_text()
    :json => ""
    :csv => csv_rows.opening
  }
}

pub fn Format.found_session(self, path: Str, header: Header) -> Text {
  match self {
    :text => "\n{wording.session_heading(path, header)}\n"
    :html => html_pages.session_heading(wording.session_heading(path, header)).into_text()
    :json => json_lines.found_session(path, header)
    :csv => ""
  }
}

// Each session numbers its forms from 1, so an id in the HTML needs the file's number too.
pub fn Format.found_form(self, submitted: Form, path: Str, file_number: Int) -> Text {
  match self {
    :text | :json | :csv => @form(submitted, path)
    :html => html_pages.page(submitted, "file-{file_number}-").into_text()
  }
}

pub fn Format.search_closing(self, found: Findings) -> Text {
  match self {
    :text => "\n{wording.search_summary(found).join("\n")}\n"
    :html => wording.search_summary(found)
      .map(line => html_pages.closing_line(line, found.is_complete()).into_text())
      .join("")
    :json => found.gaps.map(json_lines.gap).join("") + json_lines.search_closing(found)
    :csv => found.gaps.map(csv_rows.gap).join("")
  }
}
