
2096122602 14376 10 2 4987
