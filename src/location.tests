// Returns the year, the volume and the first page.
fn located(text: Str, known_year: Year?) -> Text {
  tokens = text.words().map(word => "{word}")
  run = find(tokens, known_year is not none) else return "none"
  place = parse(tokens[run.start..run.end], known_year)
  "{place.year else 0} {place.volume else "-"} {place.first_page else "-"}"
}

test located {
  "Nature. 1953 Apr 25;171(4356):737-8.", none           => "1953 171 737"
  "Nature. 1953 Mar-Apr;171 Suppl 2:S7-S9.", none        => "1953 171 S7"
  "Nature 171, 737 - 738 (1953).", none                  => "1953 171 737"
  "Nature, 171(4356), 737.", 1953                        => "1953 171 737"
  "Nature 171.4356 (1953): 737-738.", none               => "1953 171 737"
  "Proc, vol. 3, no. 2, pp. 1901-1910, May 2001.", none  => "2001 3 1901"
  "Phys Rev 47, 1935 (1936)", none                       => "1936 47 1935"
  "PLoS Med 2005;2:e124", none                           => "2005 2 e124"
  "Nature 1953;171", none                                => "1953 171 -"
  "Nature, 1953b.", none                                 => "1953 - -"
  "Nature. 1953;171. Review.", none                      => "1953 171 -"
  "Cancer statistics, 2020. CA Cancer J Clin", none      => "none"
  "Salt and sleep, part 2. 2005.", none                  => "2005 - -"
  "Statistics, 2020. CA 2021;70:7-30", none              => "2021 70 7"
  "Types 6, 11, 16 in March 1-30, 2020. MMWR 2021", none => "2021 - -"
  "Cancer statistics, 2020.", 2021                       => "none"
  "Deaths, 1990-2019", none                              => "none"
  "The 1918 pandemic and COVID-19", none                 => "none"
}
