// Commands that run at the same time.
import server/scenarios { check_concurrent }
import ../main { output_of, remove_mark }
import ./fixtures { with_dumps, with_people }

table Concurrent | arguments: Str {
  replace        | "import db people other.csv"
  add            | "import db other other.csv"
  drop           | "drop db people"
  list           | "tables db"
  profile        | "profile db --save-every 0s"
}

test "two commands at once act as if one ran after the other" (
  first: Concurrent,
  second: Concurrent,
) with scenarios {
  with_people(() => check_concurrent(first.arguments, second.arguments))
}

test "two commands at once take turns while one of them marks the database" with scenarios {
  set_time_limit(120s)
  (first, second) = (
    each(Concurrent.replace, Concurrent.drop, Concurrent.list),
    each(Concurrent.add, Concurrent.drop),
  )
  is_new = each(false, true)
  with_dumps(() => {
    if not is_new {
      _ = output_of("import db people people.csv")
      remove_mark()
    }

    check_concurrent(first.arguments, second.arguments)
  })
}
