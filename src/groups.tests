import ./samples { knots }

fn group(text: Str) -> Group {
  [only] = tokens(text) else panic("{text} isn't one group")
  only.group
}

test "times and changes are decoded" {
  expect group("311745Z") == :issued(CodedTime { day: 31, hour: 17, minute: 45 })
  expect group("3118/0124")
    == :period(CodedTime { day: 31, hour: 18 }, CodedTime { day: 1, hour: 24 })
  expect group("FM010030") == :from(CodedTime { day: 1, hour: 0, minute: 30 })
  expect group("BECMG") == :change(:gradual)
  expect group("PROB40 TEMPO") == :change(:temporary_40)
}

test "winds are decoded" {
  expect group("24015G25KT") == :wind(Wind { direction: 240, speed: knots(15), gust: knots(25) })
  expect group("360105KT") == :wind(Wind { direction: 360, speed: knots(105) })
  expect group("00000KT") == :wind(Wind { direction: 0, speed: knots(0) })
  expect group("VRB02MPS")
    == :wind(Wind { direction: none, speed: Speed { amount: 2, unit: :meters_per_second } })
}

test "visibilities are decoded" {
  expect group("0350") == :visibility(:meters(350))
  expect group("9999") == :visibility(:ten_kilometers_or_more)
  expect group("0SM") == :visibility(:miles(0))
  expect group("3SM") == :visibility(:miles(48))
  expect group("3/16SM") == :visibility(:miles(3))
  expect group("1 1/2SM") == :visibility(:miles(24))
}

test "clouds and temperatures are decoded" {
  expect group("BKN008") == :cloud(Layer { cover: :broken, height: 800 })
  expect group("FEW030TCU")
    == :cloud(Layer { cover: :few, height: 3000, cloud_type: :towering_cumulus })
  expect group("VV///") == :cloud(Layer { cover: :obscured, height: 0 })
  expect group("TNM03/1006Z") == :temperature(Temperature {
    is_highest: false,
    celsius: -3,
    time: CodedTime { day: 10, hour: 6 },
  })
}

test "a group that makes no sense is refused" {
  code = each(
    "001200Z",
    "321200Z",
    "092400Z",
    "091260Z",
    "0924/1006",
    "0918/1025",
    "0918/106",
    "FM",
    "FM0918",
    "PROB50",
    "PROB50 TEMPO",
    "37010KT",
    "24510KT",
    "00010KT",
    "24020G20KT",
    "2401KT",
    "KT",
    "24010GKT",
    "11/2SM",
    "1/3SM",
    "1/0SM",
    "SM",
    "BKN08",
    "BKN008X",
    "OVC///",
    "WS",
    "WS020",
    "WS020/",
    "WS020/08045",
    "WS020/37045KT",
    "WSé0/08045KT",
    "TX",
    "TX12/0925Z",
    "999",
    "é",
    "ééKT",
  )
  expect group(code) is :invalid(_)
}

test "groups are split at any white space, and before the closing sign" {
  found = tokens(" 1\n 1/2SM\tBR\r\nOVC002=")
  expect found.map(each_token => each_token.code) == ["1 1/2SM", "BR", "OVC002", "="]
  expect found.map(each_token => (each_token.span.start, each_token.span.end))
    == [(1, 9), (10, 12), (14, 20), (20, 21)]
}

test "every character of any text is in a group, or is white space" (text: Text) {
  found = tokens(text)
  for index, byte in text.bytes {
    expect space.has(byte)
      or found.count(each_token => each_token.span.start <= index < each_token.span.end) == 1
  }
}
