test "case, accents and punctuation don't count" {
  expect plain("O’Brien's CAFÉ-au-lait, Weiß & Sørensen").join(" ")
    == "obriens cafe au lait weiss sorensen"
}

test "filler is dropped, but not a letter that names something" {
  expect significant("A trial of a vaccine for hepatitis A: a review").join(" ")
    == "trial vaccine hepatitis a review"
}

test stands_for {
  "cardiovasc", "cardiovascular" => true
  "tumour", "tumor"              => true
  "randomised", "randomized"     => true
  "strcuture", "structure"       => true
  "ca", "cardiovascular"         => false
  "nitrate", "nitrite"           => false
  "typical", "atypical"          => false
  "hypertension", "hypotension"  => false
  "vii", "viii"                  => false
  "brca", "brca2"                => false
  "10000", "100000"              => false
}

test "words are paired once each, and in order" {
  full = plain("molecular structure nucleic acids")
  expect count_in_order(plain("mol mol struct acids"), full) == 3
  expect count_in_order(plain("acids nucleic"), full) == 1
  expect count_in_order([], full) == 0
}

test names_journal {
  "N. Engl. J. Med.", "The New England Journal of Medicine" => true
  "CA Cancer J Clin", "CA: A Cancer Journal for Clinicians" => true
  "NEJM", "New England Journal of Medicine"  => true
  "British Medical Journal", "BMJ"           => true
  "Proc Natl Acad Sci U S A", "Proceedings of the National Academy of Sciences" => true
  "arXiv preprint arXiv:1706.03762", "arXiv" => true
  "Phys. Rev. A", "Physical Review B"        => false
  "Lancet", "The Lancet Oncology"            => false
  "Neurology", "Nephrology"                  => false
  "", ""                                     => false
}
