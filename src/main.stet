// The command, which reads the files and prints what the library makes of them.
import cli
import io
import system
import ./pages

// Quotes the printing and binding of a thesis.
data Options {
  page_list: cli.File,  // the thesis's pages, marked chapter, color or foldout
}

Options is cli.Cli { page_list as "PAGES" }

type Failure = bad_input(Text) | lost_output(Text)

fn read_pages(file: cli.File) -> List<pages.Page> {
  text = io.read_text(file.path()) catch e { fail Failure.bad_input(e.unquoted()) }
  pages.parse(text) catch e { fail Failure.bad_input("{file}: {e}") }
}

fn run(options: Options) {
  thesis = read_pages(options.page_list)
  output = "{thesis.size.with_noun("page", "pages")}\n"
  io.with_stdout(print => print(output)) catch e {
    fail Failure.lost_output("the output is incomplete: {e}")
  }
}

fn report_error(exit_code: u8, message: Str) -> u8 {
  io.report(exit_code, "thesis-quote: {system.unquoted_line(message)}")
}

fn main() -> u8 {
  options = cli.read<Options>("thesis-quote") catch e { return cli.report(e) }
  run(options) catch failure {
    return match failure {
      :bad_input(message) => report_error(2, message)
      :lost_output(message) => report_error(3, message)
    }
  }

  0
}
