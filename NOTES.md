# Notes

## Open questions
- SPEC.md names no publication index and no notice server, so the program defines a small JSON
  protocol for each (README.md). Which real services should it speak to? It sends no credentials.
- "Clearly beats the rest" is taken as 75 points and a lead of 15. The weights were set by hand, to
  err toward doubt. Should they be tuned on the journal's own manuscripts?
- Should a cited draft be replaced by its published version? For now it stays, and is marked, since
  the author may rely on something that only the draft says.

## Rules that must always hold
1. A reference is rewritten only when one candidate clearly beats the rest.
2. A notice about a paper is never mistaken for the paper itself.
3. Every original reference keeps its number and its exact typed text in the report.
4. A withdrawn paper is always marked, unless it has since been reinstated.
5. A reference that couldn't be checked never looks as if it had passed.

## Other rules
- A work is a notice if its type, its title or a link says so. "RETRACTED: X" is the paper X.
- A reference that calls itself a notice matches only notices. A notice's bare DOI is doubtful.
- Searching stops early only when a search with no DOI, year or volume finds the winner, and returns
  fewer than 50 works. Only the first 50 works of each search are read.
- A title may be abbreviated or stop early. One that drops or changes other words needs more support,
  such as its journal, volume and page.
- A reinstatement counts once its date has come, in UTC. It has to be dated after the retraction, or
  else name the retraction notice and not be dated before it. An undated one never counts.
- A paper whose indexed title says "RETRACTED" or "WITHDRAWN" is marked even if it has no notice.
- The withdrawal of a draft, or of a correction, doesn't mark the published paper as withdrawn.
- A rewritten reference is the index's record alone, in the Vancouver style, with up to six authors.
- Duplicates all stay in the list. An unmatched one is known by its words or its typed DOI.
- Gaps and repeats in the numbers are kept. A list with no numbers is numbered from 1, and stray
  text in a numbered list is named by its line. A heading such as "References" is left out.
- Remarks such as "Erratum in: …" and "PMID: …" are ignored in matching, with all that follows them.
- On a terminal, control characters in the typed text are replaced. A file or a pipe gets them exactly.
- A call is tried up to three times, for 10 s each. A server that fails eight calls in a row isn't
  asked again in that run.
- A 404, a link of an unknown type, or links to more than 500 documents leave a reference not checked.
- An empty list is refused, with exit code 2.
