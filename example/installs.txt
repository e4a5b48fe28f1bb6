# from the scan
20 Draw 5 for Acme
8 Draw 1 for Acme
12 Draw 5 for Acme
