# Reference List Checkup

Identifies a manuscript's loosely typed references in a publication index, follows their correction
and withdrawal notices, and prints a tidy list that's marked up for the editor.

    stet build
    python3 demo/servers.py tmp/main demo/references.txt

That runs it against a small, made-up library, and prints [demo/report.txt](demo/report.txt):

    [2] Cole A. Coffee cures colds. Kitchen Medicine. 2010;7:100-108. doi:10.5555/coffee
        typed: 2. Cole, A. (2010). Coffee cures colds.
        typed:    Kitchen Med, 7.
        ** WITHDRAWN **
        2012-05-01: 10.5555/coffee retracted by 10.5555/coffee-retraction

For your own servers, set `INDEX_URL` and `NOTICES_URL`, and run `tmp/main FILE`. Without a file, it
reads standard input. The list is UTF-8 text, numbered as `1.`, `1)`, `(1)`, `[1]` or `1`, or not at
all. A numbered reference may wrap onto more lines. In a list with no numbers, indent those lines.

It exits with 0 if nothing is marked, 1 if something is, 2 if the list or a setting can't be used,
and 3 if a server failed, so that some references weren't checked.

## The marks
| Mark | Meaning |
|-|-|
| WITHDRAWN | The paper, or a later version of it, is retracted or withdrawn |
| MAYBE WITHDRAWN | The match is doubtful, and a candidate is withdrawn or is a retraction notice |
| NOT CHECKED | A server gave no usable answer. Run it again |
| NOT FOUND | The searches found nothing like it |
| DOUBTFUL | No candidate is clearly right. The best ones are listed |
| CONCERN | It has an expression of concern |
| NOTICE | The author cites a notice, and says so |
| DUPLICATE | Another reference cites the same paper, or a version of it |
| SUPERSEDED | It's a draft that has a later version |
| REINSTATED | It was withdrawn, and has been reinstated |
| CORRECTED | It has a correction |
| EXTRA TEXT | What follows its numbers may be a second reference, which wasn't checked |

## How it matches
It searches by DOI, by title with and without the author and year, by volume and page, by author,
and last by any of the words. Each candidate gains or loses points for each field (src/verdict.stet).
A matching title is worth 60, the first author 20 and the year 8. A *clear winner* has at least 75
points, and 15 more than every rival.

## The servers
Both answer a GET with status 200 and JSON. When they have nothing, the list is empty.

**The index** answers `/works?rows=50` with its best matches first. The filters are `doi`, `title`,
`author` (a surname), `year`, `volume`, `page` (the first) and `text` (any of these words). A work
has to have a `doi`, and each of its authors a `family`. The rest is optional.

    {"works": [{"doi": "10.5555/coffee", "type": "article", "title": "Coffee cures colds",
                "authors": [{"family": "Cole", "given": "Ann"}], "year": 2010,
                "journal": "Kitchen Medicine", "volume": "7", "issue": "2", "pages": "100-108"}]}

**The notice server** answers `/links?doi=…` with every link that has that DOI at either end. In a
link of type `correction`, `concern`, `retraction`, `withdrawal` or `reinstatement`, `doi` is a notice
about `about`. In one of type `published`, it's a later version of `about`. The date is optional.

    {"links": [{"type": "retraction", "doi": "10.5555/coffee-retraction",
                "about": "10.5555/coffee", "date": "2012-05-01"}]}

## What's proved, and what's only tested
- **Rewriting.** It's proved that a candidate is chosen exactly when it's the clear winner of those
  found, and that any other reference keeps its wording and is marked. The year alone never chooses
  between two candidates, and one whose title was judged different is never chosen. Splitting a
  reference into fields, judging them and searching are only tested.
- **Notices.** It's proved that a work that either server shows to be a notice is never chosen,
  unless the reference reads as citing a notice. Recognizing one by its type or its words is only
  tested.
- **The typed text.** It's proved that grouping lines into references loses and changes none but
  blank ones, and that each reference's entry has its number and its exact lines. Reading the
  numbers, skipping a heading and printing are only tested.
- **Withdrawals.** It's proved that a matched paper is marked if its links have a withdrawal that no
  reinstatement reverses. Collecting the links, and marking a draft for its later version, are only
  tested.
- **Failures.** It's proved that a reference gets no verdict if one of its searches or notice
  lookups failed, and that one that wasn't checked is marked. Telling a bad answer from a good one
  is only tested.

Duplicates, the other marks, the tidy wording and the code that passes each step's answer to the next
are only tested.
