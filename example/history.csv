code,year,cutoff,seats
C01,2026,2100,30
C01,2025,2250,30
C01,2024,2050,30
C01,2023,2300,30
C01,2022,2200,30
C02,2026,3900,25
C02,2025,3700,25
C02,2024,4100,25
C02,2023,3800,25
C02,2022,4000,25
C03,2026,3000,20
C03,2025,3150,20
C03,2024,2900,20
C03,2023,3100,20
H01,2026,7200,60
H01,2025,7500,60
H01,2024,7000,60
H01,2023,7400,60
H03,2026,15500,60
H03,2025,12800,60
H03,2024,11000,60
H03,2023,9000,60
L01,2026,9800,40
L02,2026,13000,50
L02,2025,12400,50
L02,2024,13500,50
L03,2026,17000,35
L03,2025,16200,35
L03,2024,17800,35
R01,2026,26000,90
R01,2025,27500,90
R01,2024,25200,90
R02,2026,41000,120
R02,2025,39500,120
R02,2024,42500,120
R03,2026,33000,100
R03,2025,31500,100
R03,2024,34000,100
