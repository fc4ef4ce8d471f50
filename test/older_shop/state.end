
1404002586 18013 33 2 4918
