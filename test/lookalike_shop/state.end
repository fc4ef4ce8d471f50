
1800845681 19905 36 2 5441
