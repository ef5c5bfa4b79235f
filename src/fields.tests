fn outline(reference: Str) -> Text {
  fields = parse(reference)
  Location { year, volume, first_page } = fields.location
  numbers = "{year else 0} {volume else "-"} {first_page else "-"}"
  "{fields.first_author else "-"}|{fields.title()}|{fields.journal()}|{numbers}"
}

test "the usual citation styles give the same fields" {
  reference = each(
    "Ames JD, van der Berg F. A study of salt. J. Sleep Res. 2001;12(3):45-9.",
    "Ames, J. D., & Berg, F.-H. (2001a). A study of salt. J. Sleep Res., 12(3), 45–49.",
    "Ames, J.D. and Berg, F., 2001. A study of salt. J. Sleep Res., 12(3), pp.45-49.",
    "J. D. Ames and F. Berg, “A study of salt,” J. Sleep Res., vol. 12, no. 3, pp. 45-49, 2001.",
    "Ames, J. et al. A study of salt. J. Sleep Res. 12, 45 (2001).",
    "Jane Ames, Al Cole, and Fay Berg. 2001. A study of salt. J. Sleep Res. 12, 3, 45-49.",
    "Ames JD Jr, Berg F: A study of salt (2001), J. Sleep Res. 12:45",
  )
  expect outline(reference) == "Ames|A study of salt|J. Sleep Res|2001 12 45"
}

test outline {
  "Ames J. Salt. II. Results in men. Sleep 2001" => "Ames|Salt. II. Results in men|Sleep|2001 - -"
  "Ames J. Eff. of salt on cardiovasc. risk. Sleep" => "Ames|Eff. of salt on cardiovasc. risk|Sleep|0 - -"
  "Ames J. 2018 salt guidelines. Sleep 2019;3:4" => "Ames|2018 salt guidelines|Sleep|2019 3 4"
  "J. Ames, Phys. Rev. Lett. 12, 45 (2001)" => "Ames||Phys. Rev. Lett|2001 12 45"
  "Ames J. Salt in men. Nature. 1953. In press." => "Ames|Salt in men|Nature|1953 - -"
  "Ames, J., … & Berg, F. (2001). Salt in men." => "Ames|Salt in men||2001 - -"
  "ames salt and sleep 2001"                => "-|ames salt and sleep||2001 - -"
  ""                                        => "-|||0 - -"
}

test "a remark about a notice gives the paper neither its numbers nor its DOI" {
  reference = each(
    "Ames J. Salt in men. Sleep. 2001;12:45. Erratum in: Sleep. 2002;13:9. doi:10.1/notice",
    "Ames J. Salt in men [published correction appears in Sleep. 2002;13:9. doi: 10.1/notice]. Sleep. 2001;12:45.",
  )
  expect outline(reference) == "Ames|Salt in men|Sleep|2001 12 45"
  expect parse(reference).doi is none and not parse(reference).cites_notice()
}

test "an author may cite a notice on purpose" {
  expect parse("Ames J. Retraction—Salt in men. Sleep 2002;13:9").cites_notice()
  expect parse("Ames J. Erratum. Sleep 2002;13:9").cites_notice()
  expect parse("The editors. Retraction: Salt in men. Sleep 2002;13:9").cites_notice()
  expect parse("Ames J. Retraction of: Salt in men. Sleep 2002;13:9").cites_notice()
  expect parse("Retraction: Salt in men. Sleep 2002;13:9").cites_notice()
  expect not parse("Ames J. RETRACTED: Salt in men. Sleep 2001;12:45").cites_notice()
}

test "a DOI is taken out of the text" {
  fields = parse("Ames J. Salt in men. Sleep 2001. doi: 10.1/ABC.")
  expect fields.doi == Doi.read("10.1/abc") and fields.journal() == "Sleep"
}

test "a second reference under the same number is kept apart" {
  fields = parse("Ames J. Salt in men. Sleep 2001;12:45. Berg F. Tea in mice. Gut 2003;4:5.")
  expect fields.title() == "Salt in men"
  expect fields.extra == "Berg F. Tea in mice. Gut 2003;4:5"
}
