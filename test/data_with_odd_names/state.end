
1490809524 6324 5 3 6026

