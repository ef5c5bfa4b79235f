fn label_of(title: Str) -> Label? { parse(title).label }

test label_of {
  "Retraction—Salt and sleep"             => :retraction
  "Retraction - Salt and sleep"           => :retraction
  "Retraction notice to “Salt and sleep”" => :retraction
  "Notice of Withdrawal: Salt and sleep"  => :retraction
  "Salt and sleep (Retraction of vol 3, pg 7)" => :retraction
  "Author Correction: Salt and sleep"     => :correction
  "[Corrigendum] Salt and sleep"          => :correction
  "Erratum to Salt and sleep"             => :correction
  "Salt and sleep: Erratum."              => :correction
  "Erratum"                               => :correction
  "Editorial Expression of Concern: Salt" => :concern
  "Reinstatement: Salt and sleep"         => :reinstatement
  "RETRACTED: Salt and sleep"             => :stamp
  "RETRACTED ARTICLE: Salt and sleep"     => :stamp
  "Correction of scoliosis: a review"     => none
  "Retraction-induced brain injury"       => none
  "Reinstatement of fear in rats"         => none
  ""                                      => none
}

fn likeness(typed: Str, indexed: Str) -> Likeness { compare(parse(typed), parse(indexed)) }

test likeness {
  "Mol. struct. nucleic acids", "The molecular structure of nucleic acids" => :same
  "Nonspecific colitis", "Non-specific colitis"              => :same
  "Salt and sleep", "RETRACTED: Salt and sleep"              => :same
  "Erratum: Salt and sleep", "Correction to: Salt and sleep" => :same
  "Salt and sleep", "Salt and sleep: a cohort study"         => :shortened
  "Salt", "Salt and sleep: a cohort study"                   => :near
  "Salt and sleep in men", "Salt and sleep in women"         => :near
  "Salt disturbs sleep", "Salt never disturbs sleep"         => :near
  "Vaccines for hepatitis A", "Vaccines for hepatitis B"     => :near
  "Salt and sleep, part VII", "Salt and sleep, part VIII"    => :near
  "Salt and sleep", "Sugar and sleep"                        => :different
  "Correction: Salt and sleep", "Retraction: Salt and sleep" => :different
  "Salt and sleep", "Correction to Salt and sleep"           => :different
  "Salt and sleep", "Retraction for Ames et al., Salt and sleep" => :different
  "Corr. of scoliosis", "Correction of scoliosis"            => :same
  "", "Salt and sleep"                                       => :absent
}
