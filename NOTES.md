# Notes

## Open questions
- SPEC.md names no publication index and no notice server, so the program defines a small JSON
  protocol for each. Which real services should it speak to?

## Rules that must always hold
1. A reference is rewritten only when one candidate clearly beats the rest.
2. A notice about a paper is never mistaken for the paper itself.
3. Every original reference keeps its number and its exact typed text in the report.
4. A withdrawn paper is always marked, unless it has since been reinstated.
5. A reference that couldn't be checked never looks as if it had passed.
