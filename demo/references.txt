References

1. Ames J et al. Diet. salt and disturb. sleep. J Rest 1998.
2. Cole, A. (2010). Coffee cures colds.
   Kitchen Med, 7.
3. Bell B. Annual tea survey. Kitchen Med 2010.
4. D. Dunn, “Naps improve recall,” RestRxiv, 2019.
5. E. Eno, Night Stud. 3, 20 (2015).
6. https://doi.org/10.5555/SALT
8. Fox G. Personal communication.
