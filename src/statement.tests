import ./samples { trade }

const header = "order_id,exec_id,quantity,price\n"

fn refusal(text: Str) -> Text {
  _ = parse(text) catch e { return e.description() }
  "accepted"
}

test "columns come in any order, and a row is called by its first line" {
  text = "\u{feff}\r\nprice,note,exec_id,client_id,note,quantity,order_id\r\n"
    + "10.4,\"two\r\n\r\nlines, \"\"quoted\"\"\",E1,A,,25.00,X1\r\n\r\n \t\r\n"
    + "10.60,busted,E2,A,,0,X1\n"
    + "-0.125,,\"E,3\",,,007,\"X2\""

  expect parse(text) == [
    Row { line: 3, exchange_id: "X1", client_id: "A", exec_id: "E1", trade: trade(25, "10.40") },
    Row { line: 9, exchange_id: "X2", client_id: none, exec_id: "E,3", trade: trade(7, "-0.125") },
  ]
}

test "a header alone is a day with no trades" { expect parse(header).is_empty() }

test "a row with quantity 0 is skipped, though its ids or price are empty or bad" {
  skipped = each("X1,E4,0,", ",,0,n/a", "X1,,0.00,10", ",E4,000,1e3")
  expect parse("{header}{skipped}\nX,E,1,2").map(row => row.line) == [3]
}

test "a column that's ignored needn't be UTF-8" {
  expect parse(concat(["note,{header}caf", [u8(0xe9)], ",X,E,1,2"])).size == 1
}

test refusal {
  ""                                  => "statement:1: there's no order_id column"
  "\n\norder_id,exec_id,quantity\n"   => "statement:3: there's no price column"
  "order_id,Exec_id,quantity,price"   => "statement:1: there's no exec_id column"
  "price,{header}"                    => "statement:1: there's more than one price column"
  "{header}X,E,1\n"                   => "statement:2: it has 3 fields, but the header has 4"
  "{header}X,E,1,2,\n"                => "statement:2: it has 5 fields, but the header has 4"
  "{header}\"\"\n"                    => "statement:2: it has 1 field, but the header has 4"
  "{header},E,1,2"                    => "statement:2: its order_id is empty"
  "{header}X,E,1,2\n\nX,\"\",1,2"     => "statement:4: its exec_id is empty"
  "{header}X,E,,2"                    => "statement:2: its quantity is empty"
  "{header}X,E,1.5,2"                 => "statement:2: its quantity isn't valid"
  "{header}X,E,-1,2"                  => "statement:2: its quantity isn't valid"
  "{header}X,E, 1,2"                  => "statement:2: its quantity isn't valid"
  "{header}X,E,9223372036854775808,2" => "statement:2: its quantity isn't valid"
  "{header}X,E,9223372036854775807,2" => "accepted"
  "{header}X,\"E\n\",1,1e3"           => "statement:2: its price isn't valid"
  "{header}X,E,1,n/a"                 => "statement:2: its price isn't valid"
  "{header}X,E,0,n/a"                 => "accepted"
  "{header}X,E,0"                     => "statement:2: it has 3 fields, but the header has 4"
}

test "a row that isn't CSV is called by its first line" {
  rest = each("\"E,1,2\nX,F,1,2\n", "E\"1,1,2", "\"E\"1,1,2", "E\r1,1,2")
  expect parse("{header}X,D,1,2\n\n\"X\n\",{rest}") fails BadLine { line: 4, problem: :not_csv(_) }
}
