// Reads the files that the arguments name, or standard input.
import io
import system { Setting }
import ./amounts { max_input_bytes }
import ./book { Book, FormulaFile }
import ./failures { BadFile, Failure }
import ./formula
import ./orders { Orders }

pub fn path_of(name: Setting) -> Path {
  // No file has an empty name, but opening one would fail as `invalid`, and not as `missing`.
  if name == "" { fail Failure.missing }
  "{name}"
}

pub fn read_input(file: Path?) -> List<u8> {
  claim if succeeds { result.size <= max_input_bytes }

  io.reader_or_stdin(file).read_all(max_input_bytes) catch e {
    match e.reason {
      :missing | :not_folder => fail Failure.missing
      :too_large => fail Failure.too_large
      else => fail Failure.unreadable
    }
  }
}

fn read_file(name: Setting) -> List<u8> { read_input(path_of(name)) }

pub fn read_formula_file(name: Setting) -> FormulaFile {
  claim before read_file(given) { given == name }
  claim before formula.read(source) {
    any read_file(_) returned input { source == input }
  }

  claim if succeeds { result.name == name and formula.read returned result.formula }

  FormulaFile { name: copy Str(name), formula: formula.read(read_file(name)) }
}

pub fn read_orders_file(name: Setting, recipes: Book) -> Orders {
  claim before read_file(given) { given == name }
  claim before orders.read(source, given) {
    given == recipes and any read_file(_) returned input { source == input }
  }

  claim if succeeds {
    any orders.read(_, _) returned ordered { identical(result, ordered) }
  }

  orders.read(read_file(name), recipes)
}

// Puts a file's name on whatever goes wrong while it's read.
pub fn in_file<T>(name: Str, read: fn() -> T fails Failure) -> T {
  read() catch failure { fail BadFile { name, failure } }
}

pub fn read_formula_files(names: [Setting]) -> List<FormulaFile> {
  claim if succeeds {
    result.size == names.size
      and every i, file in result { read_formula_file(names[i]) returned file }
  }

  var files = List<FormulaFile>()
  for name in names { files.push(in_file(name, () => read_formula_file(name))) }

  files
}
