// The command, which reads the files and prints what the library makes of them.
import cli
import io
import json
import system
import ./bindery
import ./orders
import ./pages
import ./quotes
import ./report
import ./sets

const command_name = "thesis-quote"

// Quotes the printing and binding of a thesis.
data Options {
  page_list: cli.File,      // the thesis's pages, marked chapter, color or foldout
  price_list: cli.File,     // the bindery's prices and thicknesses, in JSON
  paper: Text?,             // one of the bindery's papers (required without --order)
  cover: Text?,             // one of the bindery's covers (required without --order)
  copies: bindery.Copies?,  // how many copies to order (1 by default)
  spine: Text?,             // the wording to letter on the spine
  one_sided: Bool,          // print each page on the front of its own sheet
  no_color: Bool,           // print color pages in black and white
  title_sheets: Bool,       // open each volume after the first with a title sheet
  order: cli.File?,         // sets of unlike copies, in JSON, in place of the seven options above
  rush: Text?,              // one of the bindery's rush services
  sheets: Bool,             // list every sheet before the quote
}
  where order is not none or paper is not none, "--paper is needed",
    order is not none or cover is not none, "--cover is needed",
    // Each set says these things for itself, so none may be given for the whole order.
    order is none
      or (paper is none
        and cover is none
        and copies is none
        and spine is none
        and not one_sided
        and not no_color),
    "--order can't be used with --paper, --cover, --copies, --spine, --one-sided or --no-color",
    // This is the same rule. It has a message of its own, so that the one above, which is older,
    // stays word for word for anyone who relies on it.
    order is none or not title_sheets, "--order can't be used with --title-sheets"

Options is cli.Cli {
  page_list as "PAGES"
  price_list as "BINDERY"
  paper as "--paper NAME"
  cover as "--cover NAME"
  spine as "--spine TEXT"
  order as "--order FILE"
  rush as "--rush NAME"
}

type Failure = refused(Text) | bad_input(Text) | lost_output(Text)

// `cli.read`'s `reject_repeats` would let a flag be repeated. Once it has accepted the arguments,
// each that starts with two dashes is an option, up to a `--` by itself.
fn read_options() -> Options {
  options = cli.read<Options>(command_name)
  var given = Set<Text>()
  for argument in Env.args() {
    if argument == "--" { break }
    (name, _) = argument.cut('=')
    if name.starts_with("--") and not given.add(name) {
      fail cli.invalid(command_name, "{system.unquoted_line(name)} was given twice")
    }
  }

  options
}

fn read_file(file: cli.File) -> Text {
  io.read_text(file.path()) catch e { fail Failure.bad_input(e.unquoted()) }
}

fn read_pages(file: cli.File) -> List<pages.Page> {
  text = read_file(file)
  pages.parse(text) catch e { fail Failure.bad_input("{file}: {e}") }
}

fn mistake_in(file: cli.File, e: json.Error) -> Failure {
  // The error's own text is meant for logs, and leaves out the names of papers and covers.
  place = if e.path.is_empty() { "" } else { "{e.path}: " }
  :bad_input("{file}: {place}{e.reason}")
}

fn read_bindery(file: cli.File) -> bindery.Bindery {
  text = read_file(file)
  bindery.parse(text) catch e { fail mistake_in(file, e) }
}

fn read_sets(file: cli.File) -> sets.CopySets {
  text = read_file(file)
  sets.parse(text) catch e { fail mistake_in(file, e) }
}

// An argument's bytes that aren't UTF-8 arrive as stand-ins, which mustn't be lettered.
fn read_spine(argument: Str) -> Text {
  system.raw_name_bytes(argument).into_text()
    else fail Failure.bad_input("--spine: it isn't UTF-8 text")
}

fn quote_like_copies(thesis: [pages.Page], prices: bindery.Bindery, options: Options) -> Text {
  order = quotes.Order {
    paper: options.paper else panic("it's required without --order"),
    cover: options.cover else panic("it's required without --order"),
    copies: options.copies else 1,
    spine: read_spine(options.spine else ""),
    rush: options.rush,
    one_sided: options.one_sided,
    no_color: options.no_color,
    title_sheets: options.title_sheets,
  }

  quoted = quotes.quote(thesis, prices, order) catch e { fail Failure.refused("{e}") }
  if options.sheets {
    report.summary_with_sheets(quoted, order)
  } else {
    report.summary(quoted, order)
  }
}

fn quote_sets(
  thesis: [pages.Page],
  prices: bindery.Bindery,
  file: cli.File,
  options: Options,
) -> Text {
  ordered = read_sets(file)
  quoted = orders.quote(thesis, prices, ordered, options.rush) catch e {
    fail Failure.refused("{e}")
  }

  report.order_summary(quoted, with_sheets: options.sheets)
}

fn run(options: Options) {
  thesis = read_pages(options.page_list)
  prices = read_bindery(options.price_list)
  output = if options.order is some(file) {
    quote_sets(thesis, prices, file, options)
  } else {
    quote_like_copies(thesis, prices, options)
  }

  io.with_stdout(print => print(output)) catch e {
    fail Failure.lost_output("the output is incomplete: {e}")
  }
}

fn report_error(exit_code: u8, message: Str) -> u8 {
  io.report(exit_code, "{system.unquoted_line(command_name)}: {system.unquoted_line(message)}")
}

fn main() -> u8 {
  options = read_options() catch e { return cli.report(e) }
  run(options) catch failure {
    return match failure {
      :refused(message) => report_error(1, message)
      :bad_input(message) => report_error(2, message)
      :lost_output(message) => report_error(3, message)
    }
  }

  0
}
