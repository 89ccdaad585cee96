import ./dates { date }

test "a year is completed on its anniversary" {
  expect completed_years(date("2019-06-15"), date("2019-06-15")) == 0
  expect completed_years(date("2019-06-15"), date("2020-06-14")) == 0
  expect completed_years(date("2019-06-15"), date("2020-06-15")) == 1
  expect completed_years(date("2019-12-31"), date("2020-01-01")) == 0
  expect completed_years(date("2019-06-15"), date("9999-12-31")) == 7980
}

test "a leap day has its anniversary on March 1 in a common year" {
  expect completed_years(date("2020-02-29"), date("2021-02-28")) == 0
  expect completed_years(date("2020-02-29"), date("2021-03-01")) == 1
  expect completed_years(date("2020-02-29"), date("2024-02-28")) == 3
  expect completed_years(date("2020-02-29"), date("2024-02-29")) == 4
}

test "there's no charge once a schedule has ended" {
  expect rate_after([0.07, 0.03], 1) == 0.03
  expect rate_after([0.07, 0.03], 2) == 0
  expect rate_after([], 0) == 0
}
