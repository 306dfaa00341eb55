
681034540 11353 22 2 4923
