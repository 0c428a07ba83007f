
2093222289 9214 8 4 6962
