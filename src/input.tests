import ./shapes { rectangle }

const square = "[[0,0],[1,0],[1,1],[0,1]]"

fn entry(name: Str = "Tower", height: Str = "1.5", outline: Str = square) -> Text {
  "\{\"name\":\"{name}\",\"motion\":\"still\",\"height\":{height},\"outline\":{outline}}"
}

fn plan_of(entries: Str) -> Text { "\{\"pieces\":[\n{entries}]}" }

fn plan_problem(entries: Str) -> Text {
  _ = read_plan(plan_of(entries)) catch e { return e.message }
  "none"
}

test "a plan is read to the micrometre" {
  outline = "[[6.1e-17,0],[0.99999999997,0],[1,1.000001],[0,1.000001]]"
  expect read_plan(plan_of(entry(height: "0.76", outline: outline))) == [
    Piece {
      name: "Tower",
      kind: Kind { motion: "still", height: 760_000 },
      outline: rectangle(0, 0, 1, 1.000001),
    },
  ]
}

test plan_problem {
  ""                                      => "none"
  "{entry()},{entry()}"                   => `two pieces are named "Tower"`
  entry(name: " ")                        => `line 2: "pieces[0].name": can't be blank or contain control characters`
  entry(name: `a\nPASS`)                  => `line 2: "pieces[0].name": can't be blank or contain control characters`
  entry(height: "-1")                     => `line 2: "pieces[0].height": must be from 0 to 100000000 metres`
  entry(height: `1,"hieght":2`)           => `"pieces[0]": line 2: hieght isn't allowed here. Did you mean height?`
  entry(height: `"NaN"`)                  => `line 2: "pieces[0].height": must be a finite number`
  entry(outline: "[[0,0],[1,1]]")         => `line 2: "pieces[0].outline": needs at least 3 corners`
  entry(outline: "[[0,0],[1,1],[1e9,0]]") => `line 2: "pieces[0].outline[2][0]": must be from -100000000 to 100000000 metres`
  entry(outline: "[[0,0],[1,1],[1,0,5]]") => `line 2: "pieces[0].outline[2][2]": has the wrong number of items`
}

fn outline_problem(outline: Str) -> Text { plan_problem(entry(outline: outline)) }

test outline_problem {
  "[[0,0],[1,1],[3,3]]"                  => `the outline of "Tower" has no area`
  "[[1,1],[1,1],[1,1]]"                  => `the outline of "Tower" has no area`
  "[[0,0],[2,2],[2,0],[0,2]]"            => `the outline of "Tower" crosses itself at (1.000, 1.000)`
  "[[0,0],[1,0],[1,0],[1,1],[0,0]]"      => "none"
  "[[0,0],[4,0],[4,4],[2,-0.001],[0,4]]" => "none"
  "[[-1e8,-1e8],[1e8,-1e8],[1e8,1e8]]"   => "none"
}
