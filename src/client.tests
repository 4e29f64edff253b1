import ./geometry { Position }
import ./protocol { Block }

fn streets_called(names: [Str]) -> List<RouteStep> {
  corner = Position { x: 0, y: 0 }
  names.map(name => RouteStep.street(Block { name, from: corner, to: corner }))
}

fn news_after_elm(confirmed: [RouteStep], provisional: [RouteStep]) -> Text? {
  news(streets_called(["Elm"]), Update { journey: "van", confirmed, provisional, strays: [] })
}

test "only a street that's newly confirmed is news" {
  elm = streets_called(["Elm"])
  elm_and_oak = streets_called(["Elm", "Oak"])
  expect news_after_elm(elm, elm_and_oak) is none
  expect news_after_elm(elm_and_oak, streets_called(["Oak"])) == "van confirmed: Oak"
  expect news_after_elm([:break_off], elm) == "van confirmed: [break] (then perhaps Elm)"
}
