label,east,north,ph,moisture
A1,5.5,3.1,6.26,32
A2,21.8,8.1,,31
A3,42.0,2.3,6.26,25
A4,69.8,14.3,6.40,27
A5,94.7,1.7,6.26,
A6,105.3,12.4,6.22,24
A7,129.9,6.2,,24
A8,150.5,7.0,5.88,24
A9,167.3,5.2,5.85,25
A10,188.4,13.3,5.75,26
A11,214.7,2.7,6.06,27
A12,221.5,10.4,6.12,27
B1,13.3,25.4,6.36,44
B2,32.8,34.2,6.52,46
B3,41.8,30.8,6.51,42
B4,66.4,30.4,,36
B5,83.4,22.6,6.46,28
B6,106.5,33.2,6.33,30
B7,128.7,33.4,5.93,27
B8,146.0,33.4,5.53,26
B9,163.5,24.2,5.51,25
B10,181.1,26.9,5.51,26
B11,214.3,30.7,5.88,
B12,233.6,31.9,6.14,27
C1,6.5,46.6,,
C2,23.9,43.3,6.62,
C3,41.0,43.1,,48
C4,69.6,43.1,6.85,44
C5,86.1,42.7,6.75,40
C6,102.2,42.4,6.42,36
C7,132.6,43.3,5.85,31
C8,148.6,41.4,5.45,28
C9,173.1,50.7,5.16,29
C10,188.5,51.9,5.33,28
C11,212.4,54.8,5.82,28
C12,224.2,48.2,5.98,
D1,1.4,64.9,6.59,35
D2,34.1,74.8,7.31,38
D3,44.1,64.2,7.25,47
D4,72.8,67.7,7.47,51
D5,82.2,70.2,7.43,51
D6,103.5,72.0,6.90,52
D7,134.6,66.5,5.84,45
D8,142.8,63.1,5.65,40
D9,163.0,72.6,5.42,42
D10,182.8,61.2,5.26,32
D11,208.4,74.1,5.81,34
D12,224.5,65.1,6.07,30
E1,4.6,86.9,6.80,23
E2,29.2,93.7,7.37,26
E3,48.0,88.4,7.73,33
E4,61.1,92.2,7.91,35
E5,91.2,88.8,7.49,46
E6,102.5,88.8,7.20,49
E7,131.8,88.1,6.25,53
E8,149.6,88.1,5.87,53
E9,167.3,88.5,5.66,51
E10,194.2,84.6,5.78,43
E11,212.8,82.9,6.03,38
E12,222.0,90.4,6.22,41
F1,3.2,111.0,6.77,19
F2,24.1,114.3,7.14,20
F3,54.9,112.7,7.75,24
F4,63.7,105.5,7.90,
F5,88.8,107.2,7.59,33
F6,101.9,114.8,7.20,33
F7,122.5,104.7,6.73,45
F8,146.9,113.8,6.36,47
F9,163.1,113.9,6.21,
F10,190.6,107.0,6.13,55
F11,209.9,112.2,,55
F12,227.4,105.7,6.38,50
G1,4.8,122.8,6.75,18
G2,21.7,123.8,7.01,19
G3,51.6,125.1,7.47,
G4,64.5,121.2,7.63,23
G5,83.7,127.6,7.37,24
G6,107.9,132.7,6.91,26
G7,130.6,134.8,6.60,30
G8,146.7,125.9,,38
G9,162.0,131.4,6.43,40
G10,193.2,130.4,6.43,50
G11,205.1,127.4,6.43,54
G12,234.6,128.7,6.50,57
H1,5.3,146.0,6.69,18
H2,23.8,148.1,,19
H3,42.3,146.6,6.98,20
H4,69.2,148.4,7.03,21
H5,91.0,153.3,6.84,22
H6,111.1,150.0,,23
H7,133.5,149.8,6.60,26
H8,148.1,152.7,6.52,27
H9,169.2,153.5,6.52,
H10,182.9,146.0,6.48,36
H11,208.8,149.8,6.51,
H12,232.2,151.5,6.52,48
