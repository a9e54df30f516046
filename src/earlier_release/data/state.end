
382354029 19311 35 2 4785
