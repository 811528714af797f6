date,Ann,Bo
2026-03-05,5,7
2026-03-12,5,5
2026-03-19,9,9
