// The command, which reads the files and prints what the library makes of them.
import cli
import io
import system
import ./bindery
import ./pages
import ./quotes
import ./report

// Quotes the printing and binding of a thesis.
data Options {
  page_list: cli.File,         // the thesis's pages, marked chapter, color or foldout
  price_list: cli.File,        // the bindery's prices and thicknesses, in JSON
  paper: Text,                 // one of the bindery's papers
  cover: Text,                 // one of the bindery's covers
  copies: bindery.Copies = 1,  // how many copies to order
  spine: Text = "",            // the wording to letter on the spine
  one_sided: Bool,             // print each page on the front of its own sheet
  no_color: Bool,              // print color pages in black and white
  rush: Text?,                 // one of the bindery's rush services
  sheets: Bool,                // list every sheet before the quote
}

Options is cli.Cli {
  page_list as "PAGES"
  price_list as "BINDERY"
  paper as "--paper NAME"
  cover as "--cover NAME"
  spine as "--spine TEXT"
  rush as "--rush NAME"
}

type Failure = refused(Text) | bad_input(Text) | lost_output(Text)

fn read_file(file: cli.File) -> Text {
  io.read_text(file.path()) catch e { fail Failure.bad_input(e.unquoted()) }
}

fn read_pages(file: cli.File) -> List<pages.Page> {
  text = read_file(file)
  pages.parse(text) catch e { fail Failure.bad_input("{file}: {e}") }
}

fn read_bindery(file: cli.File) -> bindery.Bindery {
  text = read_file(file)
  bindery.parse(text) catch e {
    // The error's own text is meant for logs, and leaves out the names of papers and covers.
    place = if e.path.is_empty() { "" } else { "{e.path}: " }
    fail Failure.bad_input("{file}: {place}{e.reason}")
  }
}

// An argument's bytes that aren't UTF-8 arrive as stand-ins, which mustn't be lettered.
fn read_spine(argument: Str) -> Text {
  system.raw_name_bytes(argument).into_text()
    else fail Failure.bad_input("--spine: it isn't UTF-8 text")
}

fn run(options: Options) {
  thesis = read_pages(options.page_list)
  prices = read_bindery(options.price_list)
  order = quotes.Order {
    paper: options.paper,
    cover: options.cover,
    copies: options.copies,
    spine: read_spine(options.spine),
    rush: options.rush,
    one_sided: options.one_sided,
    no_color: options.no_color,
  }

  quoted = quotes.quote(thesis, prices, order) catch e { fail Failure.refused("{e}") }

  plan = if options.sheets { "{report.sheet_plan(quoted)}\n" } else { "" }
  output = plan + report.summary(quoted, order)
  io.with_stdout(print => print(output)) catch e {
    fail Failure.lost_output("the output is incomplete: {e}")
  }
}

fn report_error(exit_code: u8, message: Str) -> u8 {
  io.report(exit_code, "thesis-quote: {system.unquoted_line(message)}")
}

fn main() -> u8 {
  options = cli.read<Options>("thesis-quote") catch e { return cli.report(e) }
  run(options) catch failure {
    return match failure {
      :refused(message) => report_error(1, message)
      :bad_input(message) => report_error(2, message)
      :lost_output(message) => report_error(3, message)
    }
  }

  0
}
