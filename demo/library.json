{
  "works": [
    {"doi": "10.5555/salt", "type": "article", "title": "Dietary salt and disturbed sleep: a cohort study", "authors": [{"family": "Ames", "given": "Jane Dora"}, {"family": "Müller", "given": "Fay"}], "year": 2001, "journal": "Journal of Rest", "volume": "12", "pages": "45-49"},
    {"doi": "10.5555/coffee-retraction", "type": "article", "title": "Retraction: Coffee cures colds", "authors": [{"family": "Cole", "given": "Ann"}], "year": 2012, "journal": "Kitchen Medicine", "volume": "9", "pages": "1"},
    {"doi": "10.5555/coffee", "type": "article", "title": "Coffee cures colds", "authors": [{"family": "Cole", "given": "Ann"}], "year": 2010, "journal": "Kitchen Medicine", "volume": "7", "pages": "100-108"},
    {"doi": "10.5555/survey-2010", "type": "article", "title": "Annual tea survey", "authors": [{"family": "Bell", "given": "Bo"}], "year": 2010, "journal": "Kitchen Medicine", "volume": "7", "pages": "1-9"},
    {"doi": "10.5555/survey-2011", "type": "article", "title": "Annual tea survey", "authors": [{"family": "Bell", "given": "Bo"}], "year": 2011, "journal": "Kitchen Medicine", "volume": "8", "pages": "1-12"},
    {"doi": "10.5555/naps-draft", "type": "preprint", "title": "Naps improve recall", "authors": [{"family": "Dunn", "given": "Di"}], "year": 2019, "journal": "RestRxiv"},
    {"doi": "10.5555/naps", "type": "article", "title": "Short naps improve recall", "authors": [{"family": "Dunn", "given": "Di"}], "year": 2020, "journal": "Journal of Rest", "volume": "31", "pages": "e77"},
    {"doi": "10.5555/owls", "type": "article", "title": "Owls sleep by day", "authors": [{"family": "Eno", "given": "Ed"}], "year": 2015, "journal": "Night Studies", "volume": "3", "pages": "20-31"}
  ],
  "links": [
    {"type": "retraction", "doi": "10.5555/coffee-retraction", "about": "10.5555/coffee", "date": "2012-05-01"},
    {"type": "published", "doi": "10.5555/naps", "about": "10.5555/naps-draft", "date": "2020-02-10"},
    {"type": "correction", "doi": "10.5555/naps-correction", "about": "10.5555/naps", "date": "2020-09-01"},
    {"type": "retraction", "doi": "10.5555/owls-retraction", "about": "10.5555/owls", "date": "2016-01-15"},
    {"type": "reinstatement", "doi": "10.5555/owls-reinstatement", "about": "10.5555/owls", "date": "2017-06-30"}
  ]
}
