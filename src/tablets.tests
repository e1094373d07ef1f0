test "other fields are skipped" {
  expect parse(`{"tablets":[{"id":"a","edition":0,"limit":9,"battery":80}]}`)
    == [Tablet { id: "a", edition: 0, limit: 9 }]
}

test "reports that are empty, incomplete or out of range are refused" {
  source = each(
    "",
    `{"tablets":[]}`,
    `{"tablets":[{"id":"a","edition":1,"limit":9}`,
    `{"tablets":[{"id":"a","limit":9}]}`,
    `{"tablets":[{"id":"a","edition":1}]}`,
    `{"tablets":[{"id":"a","edition":1,"limit":-1}]}`,
  )

  expect parse(source) fails json.Error { .. }
}

fn report_with_bound(at_most: Str) -> Text {
  "\{\"tablets\":[\{\"id\":\"a\",\"edition\":3,\"limit\":9,\"at_most\":{at_most}}]}"
}

test "`at_most` may be null, or any edition from the reported one on" {
  expect parse(report_with_bound("null"))[0].at_most is none
  at_most = each(3, 4, Int.max_value())
  expect parse(report_with_bound("{at_most}"))[0].at_most == at_most
}

test "any other `at_most` is refused by name" {
  at_most = each("2", "0", "-1", "3.5", `"4"`, "true", "[4]", `{}`)
  _ = parse(report_with_bound(at_most)) catch e {
    expect "{e}".contains("at_most")
    return
  }

  expect false
}
