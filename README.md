# Reference List Checkup

Checks a manuscript's reference list, as SPEC.md describes.
