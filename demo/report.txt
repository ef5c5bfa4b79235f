[1] Ames JD, Müller F. Dietary salt and disturbed sleep: a cohort study. Journal of Rest. 2001;12:45-49. doi:10.5555/salt
    typed: 1. Ames J et al. Diet. salt and disturb. sleep. J Rest 1998.
    ** DUPLICATE **
    changed: year
    same paper as [6]

[2] Cole A. Coffee cures colds. Kitchen Medicine. 2010;7:100-108. doi:10.5555/coffee
    typed: 2. Cole, A. (2010). Coffee cures colds.
    typed:    Kitchen Med, 7.
    ** WITHDRAWN **
    2012-05-01: 10.5555/coffee retracted by 10.5555/coffee-retraction

[3] Bell B. Annual tea survey. Kitchen Med 2010.
    typed: 3. Bell B. Annual tea survey. Kitchen Med 2010.
    ** DOUBTFUL **
    why: no candidate clearly beats the rest
    candidate (96 points): Bell B. Annual tea survey. Kitchen Medicine. 2010;7:1-9. doi:10.5555/survey-2010
    candidate (90 points; differs in year): Bell B. Annual tea survey. Kitchen Medicine. 2011;8:1-12. doi:10.5555/survey-2011

[4] Dunn D. Naps improve recall. RestRxiv. 2019. doi:10.5555/naps-draft
    typed: 4. D. Dunn, “Naps improve recall,” RestRxiv, 2019.
    ** SUPERSEDED, CORRECTED **
    2020-02-10: 10.5555/naps-draft published as 10.5555/naps
    2020-09-01: 10.5555/naps corrected by 10.5555/naps-correction

[5] Eno E. Owls sleep by day. Night Studies. 2015;3:20-31. doi:10.5555/owls
    typed: 5. E. Eno, Night Stud. 3, 20 (2015).
    ** REINSTATED **
    2016-01-15: 10.5555/owls retracted by 10.5555/owls-retraction
    2017-06-30: 10.5555/owls reinstated by 10.5555/owls-reinstatement

[6] Ames JD, Müller F. Dietary salt and disturbed sleep: a cohort study. Journal of Rest. 2001;12:45-49. doi:10.5555/salt
    typed: 6. https://doi.org/10.5555/SALT
    ** DUPLICATE **
    same paper as [1]

[8] Fox G. Personal communication.
    typed: 8. Fox G. Personal communication.
    ** NOT FOUND **

7 references, 7 marked for attention
    WITHDRAWN: 2
    NOT FOUND: 8
    DOUBTFUL: 3
    DUPLICATE: 1, 6
    SUPERSEDED: 4
    REINSTATED: 5
    CORRECTED: 4
