fn local(language: Text? = none) -> Kind { Kind { is_local: true, language } }
fn foreign() -> Kind { Kind { is_local: false, language: none } }

test "the shortfall adds up the points by which each target is missed" {
  standing = Standing.of([(:local, 70), (:language("hausa"), 25)], [foreign(), local(), foreign()])
  expect standing.shortfall([foreign()]) == 4500 + 2500
  expect standing.shortfall([local("igbo")]) == 2000 + 2500
  expect standing.shortfall([local("hausa")]) == 2000
  expect standing.shortfall([local("hausa"), local("hausa"), local(), local()]) == 0
}

test "beating one target doesn't make up for missing another" {
  standing = Standing.of([(:local, 10), (:language("hausa"), 10)], [])
  expect standing.shortfall([local()]) == 1000
}

test "a miss that's too small to show is rounded up" {
  standing = Standing.of([(:local, 100)], List.filled(50_000, local()))
  expect standing.shortfall([foreign()]) == 1
}

test "a local song never does worse than a foreign one in its place" (
  wanted: List<(Subject, Percent)>,
  recent: List<Kind>,
  others: List<Kind>,
  language: Text?,
) {
  standing = Standing.of(wanted, recent)
  expect standing.shortfall(others + [Kind { is_local: true, language }])
    <= standing.shortfall(others + [Kind { is_local: false, language }])
}
