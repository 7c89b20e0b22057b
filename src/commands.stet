// The steps of the two commands, from their arguments to what's ready to be printed.
import ./book
import ./command_line { DayArguments, ScaleArguments }
import ./day
import ./formula
import ./ingredients
import ./overall
import ./reading { in_file, read_formula_file, read_formula_files, read_input, read_orders_file }
import ./report { Sheet }
import ./scaling

pub fn make_report(arguments: ScaleArguments) -> Text {
  // Each step is given what the one before it returned.
  claim before read_input(file) { identical(file, arguments.file) }
  claim before formula.read(source) {
    any read_input(_) returned input { source == input }
  }

  claim before scaling.scale(given, dough_weight) {
    formula.read returned given and dough_weight == arguments.dough_weight
  }

  claim before report.render(shown, summary) {
    (any scaling.scale(_, _) returned scaled { shown == scaled })
      and overall.summarize(shown) returned summary
  }

  claim if succeeds { report.render returned result }

  // It only fails if one of its steps does, and then with that step's own failure. So a good
  // formula is never refused here, and a mistake is never reported as some other one.
  claim if fails failure {
    read_input failed failure or formula.read failed failure or overall.summarize failed failure
  }

  input = read_input(arguments.file)
  scaled = scaling.scale(formula.read(input), arguments.dough_weight)
  report.render(scaled, overall.summarize(scaled))
}

pub fn make_sheet(arguments: DayArguments) -> Sheet {
  // Here too, each step is given what the one before it returned.
  claim before book.gather(files) { read_formula_files(arguments.formula_files) returned files }
  claim before read_orders_file(name, recipes) {
    name == arguments.orders_file and book.gather returned recipes
  }

  claim before day.plan(recipes, given) {
    book.gather returned recipes
      and any read_orders_file(_, _) returned ordered { identical(given, ordered) }
  }

  claim if succeeds {
    day.plan returned result.made_mixes
      and ingredients.add_up(result.made_mixes) returned result.totals
      and any read_orders_file(_, _) returned ordered {
        result.makes == ordered.makes and result.batch_counts == ordered.batch_counts
      }
  }

  // It only fails if one of its steps does.
  claim if fails {
    read_formula_file failed _
      or book.gather failed _
      or read_orders_file failed _
      or day.plan failed _
  }

  recipes = book.gather(read_formula_files(arguments.formula_files))
  ordered = in_file(arguments.orders_file, () => read_orders_file(arguments.orders_file, recipes))
  made_mixes = day.plan(recipes, ordered)
  totals = ingredients.add_up(made_mixes)
  Sheet { makes: ordered.makes, batch_counts: ordered.batch_counts, made_mixes, totals }
}
