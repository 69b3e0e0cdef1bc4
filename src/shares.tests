const settings = "slots 2\nhalf-life 1h\n"

test "a file with comments, indents and names of several words" {
  text = """
    # Agreed in January.
    slots 4
    half-life 1h30m

    division news 3
      title The   Daily 2
      title weekly 1
    division home 1
      title café 5
    """

  expect parse(text).agreement == Agreement {
    slots: 4,
    half_life: 90m,
    divisions: [
      Division {
        name: "news",
        share: 3,
        titles: [Title { name: "The Daily", share: 2 }, Title { name: "weekly", share: 1 }],
      },
      Division { name: "home", share: 1, titles: [Title { name: "café", share: 5 }] },
    ],
  }

  expect parse("\u{feff}" + text.replace("\n", "\r\n")) == parse(text)
}

fn expect_mistake(text: Str, mistake: Mistake, line_number: Int?) {
  _ = parse(text) catch e {
    expect e == BadShares { mistake, line_number }
    return
  }

  expect false
}

test "each mistake is reported with its line" {
  expect_mistake("slot 2", :unknown_line, 1)
  expect_mistake("slots {each("0", "1001", "two", "", "1 2")}", :bad_slots, 1)
  expect_mistake("\nhalf-life {each("999ms", "366d", "soon", "")}", :bad_half_life, 2)
  expect_mistake(settings + each("slots 2", "half-life 1h"), :repeated_setting, 3)
  expect_mistake(settings + "title a 1", :title_comes_first, 3)
  expect_mistake("half-life 1h\ndivision a 1\ntitle b 1", :no_slots, none)
  expect_mistake("slots 1\ndivision a 1\ntitle b 1", :no_half_life, none)
  expect_mistake(settings + "division a 1", :no_titles, none)
}

test "names and shares are checked" {
  expect_mistake("division {each("a", "1", "a 0", "a 10001", "a 1.5")}", :bad_share, 1)
  expect_mistake("division {each("a/b", "a\u{1b}b", "n".repeat(201)[..])} 1", :bad_name, 1)
  expect_mistake("division a 1\ndivision a 2", :repeated_name, 2)
  expect_mistake("division a 1\ntitle t 1\ndivision b 1\ntitle t 1", :repeated_name, 4)
}

test "a limit applies to the nearest division or title above it" {
  text = """
    division news 3
      at-most 1000
      title daily 2
      title weekly 1
    slots 4
    keep 1
        at-most 2
    division home 1
    half-life 1h
      keep 2
    """

  expect parse(text).agreement.divisions == [
    Division {
      name: "news",
      share: 3,
      at_most: 1000,
      titles: [
        Title { name: "daily", share: 2 },
        Title { name: "weekly", share: 1, keep: 1, at_most: 2 },
      ],
    },
    Division { name: "home", share: 1, keep: 2 },
  ]
}

test "a limit that's bad, early or repeated is reported with its line" {
  kind = each("keep", "at-most")
  expect_mistake(settings + "{kind} 1", :limit_comes_first, 3)

  above = each("\ndivision a 1", "division a 1\ntitle b 1")
  expect_mistake("{above}\n{kind} 1\n{kind} 1", :repeated_setting, 4)
  number = each("0", "-1", "1001", "1.5", "two", "", "1 2", "1 # was 2")
  expect_mistake("{above}\n{kind} {number}", :bad_limit, 3)
}

test "a former name is the rest of its line, and belongs to the nearest title above it" {
  text = """
    division news 3
      title daily 2
        formerly The   Top 10
        keep 1
        formerly issue #1
      title weekend 1
    slots 4
    formerly 7
    at-most 1
    half-life 1h
    """

  expect parse(text).former_names == [
    FormerName { name: "The Top 10", title: "daily", line_number: 3 },
    FormerName { name: "issue #1", title: "daily", line_number: 5 },
    FormerName { name: "7", title: "weekend", line_number: 8 },
  ]

  expect parse(text).agreement == parse(text.replace("formerly", "#")).agreement
}

test "a former name that's missing, bad or early is reported with its line" {
  expect_mistake(settings + "formerly a", :former_comes_first, 3)

  above = "division a 1\ntitle b 1\n"
  expect_mistake(above + "division c 1\nformerly d\ntitle e 1", :former_comes_first, 4)
  expect_mistake(above + each("formerly", "formerly \t"), :no_former_name, 3)
  expect_mistake(above + "formerly {each("a/b", "a\u{1b}b", "n".repeat(201)[..])}", :bad_name, 3)
  expect_mistake(above + "formerly Top 10 # until May", :late_comment, 3)
}

test "a former name may be just what a title's may" (text: Text) {
  name = each("", "10 ", "10#", "a #", "n".repeat(199)[..]) + text.replace("\n", " ")
  above = settings + "division a 1\n"
  as_title = parse("{above}title {name} 1").agreement.divisions[0].titles[0].name catch e {
    if e.mistake is :late_setting { return }  // Earlier versions agreed to such titles.
    ""
  }

  as_former = parse("{above}title b 1\nformerly {name}").former_names[0].name catch _ { "" }
  expect as_former == as_title
}

test "a number in a remark isn't taken for the share" {
  expect_mistake(settings + "division news 3  # was 1\ntitle daily 1", :late_comment, 3)
}

test "a remark at the end of any line never changes what's agreed" (remark: Text, number: u8) {
  var lines: List<Text> = ["slots 2", "half-life 1h", "division top 10 3", "title issue #1 2"]
  plain = parse(lines.join("\n"))
  words = remark.replace("\n", " ")
  lines[each(0..4)].add("{each("#", " #", "\t# ")}{each("", words[..])}{each("", " {number}")}")
  unless_refused = parse(lines.join("\n")) catch _ { copy plain }
  expect unless_refused == plain
}

test "a limit or a former name that's run onto the line above is refused" (
  share: Share,
  limit: Limit,
) {
  number = each("{share}", "+{share}", "0{share}")
  owner = each("division home", "title weekly", "title Top 10", "title castle keep")
  added = each("keep {limit}", "at-most {limit}", "formerly Top {limit}", "formerly gardens")
  above = "{settings}division news 1\ntitle daily 1\n{owner} {number}"
  expect_mistake("{above}{each(" ", " \t ")}{added}", :late_setting, 5)
}

test "any whole number before a limit or a former name is refused, and no other word is" {
  (kind, word) = (each("division", "title"), each("keep", "at-most", "formerly"))
  above = settings + "division a 1\ntitle b 1\n"
  number = each("0", "-1", "10001", "9".repeat(30)[..])
  expect_mistake("{above}{kind} {each("", "c ")}{number} {word}{each("", " 1")}", :late_setting, 5)
  for other in ["1.5", "10th", "-", "+", "10 to"] { _ = parse("{above}{kind} {other} {word} 1") }
}

test "the limits themselves are allowed" {
  agreed =
    parse("slots 1000\nhalf-life 365d\ndivision a 10000\ntitle {"n".repeat(200)} 1").agreement
  expect agreed.slots == 1000 and agreed.has_title("n".repeat(200)) and not agreed.has_title("a")
}

test "any text is either read or refused" (text: Text) {
  _ = parse(settings + text) catch _ { return }
}
