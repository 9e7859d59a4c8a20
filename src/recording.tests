import ./outlines { outline }
import ./sketches { pictures_of, sketch }

const sample = """
  \{"screens": [
    \{"name": "a", "picture": "aa", "required": true, "buttons": [
      \{"label": "next", "role": "next", "to": "b", "x": 0, "y": 0, "width": 1, "height": 1},
      \{"label": "link", "x": 1, "y": 0, "width": 1, "height": 1}]},
    \{"name": "b", "picture": "ab", "features": ["x"], "ending": true}]}
  """

// Each picture's name is also its sketch.
fn packed(source: Str) -> Demo { pack(source, name => sketch([name])) }

fn mistake_in(source: Str) -> Text {
  _ = packed(source) catch e { return e.message }
  "none"
}

test "a recording's screens, buttons and pictures are all in the demo" {
  expect packed(sample).tour == outline(["a required >b @", "b #x ending"])
  expect pictures_of(packed(sample).film) == [sketch(["aa"]), sketch(["ab"])]
}

test "a mistake says which screen it's in" {
  expect mistake_in(`{"screens": []}`) == "there are no screens"
  expect mistake_in(sample.replace(`"name": "b"`, `"name": "a"`))
    == `screen "a": another screen has that name`
  expect mistake_in(sample.replace(`"ab"`, `"abc"`))
    == `screen "b": its picture is 3x1, and the first is 2x1`
  expect mistake_in(sample.replace(`"to": "b"`, `"to": "c"`))
    == `screen "a": the button "next" leads to "c", which isn't a screen`
}

test "a button has to fit on its screen" {
  past_the_edge = `screen "a": the button "next" goes past the edge`
  expect mistake_in(sample.replace(`"x": 0`, `"x": 1`)) == "none"
  expect mistake_in(sample.replace(`"x": 0`, `"x": 2`)) == past_the_edge
  expect mistake_in(sample.replace(`"y": 0`, `"y": 1`)) == past_the_edge
}

test "a feature that a cut would miss is refused" {
  expect mistake_in(sample.replace("features", "feature")).contains("feature isn't allowed here")
  expect mistake_in(sample.replace(`["x"]`, `["X"]`)).contains("a feature's name has only")
}

test "the pictures are named even if something else is wrong" {
  source = each(sample, sample.replace("features", "feature"), sample.replace(`"y": 0`, `"y": -1`))
  expect picture_names(source) == ["aa", "ab"]
}

expect picture_names(sample[..20]).is_empty()
