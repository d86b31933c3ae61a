variety,block,year,yield,alpha,linalool,thiols
Cascade,river,2024,1.86,8.7,0.74,
Cascade,river,2025,2.83,8.1,0.73,
Cascade,river,2026,2.52,8.0,0.73,2.8
Cascade,middle,2024,1.71,7.7,0.77,
Cascade,middle,2025,2.55,8.0,0.75,
Cascade,middle,2026,2.62,9.0,0.81,
Cascade,ridge,2024,1.91,7.8,,
Cascade,ridge,2025,2.34,8.3,0.87,
Cascade,ridge,2026,1.69,8.2,0.81,
S-101,ridge,2024,1.71,11.5,1.07,
S-101,ridge,2025,2.00,10.8,0.90,
S-101,ridge,2026,2.39,11.7,,2.5
S-101,middle,2024,2.10,9.8,,
S-101,middle,2025,2.19,10.2,1.01,
S-101,middle,2026,3.49,11.5,1.16,
S-102,river,2024,1.95,6.1,,
S-102,river,2025,2.26,6.9,,
S-102,river,2026,2.60,8.3,0.72,3.3
S-102,middle,2024,1.94,6.6,0.53,
S-102,middle,2025,1.89,7.5,0.51,
S-102,middle,2026,2.19,6.8,0.62,
S-103,ridge,2024,1.75,8.2,,
S-103,ridge,2025,1.54,7.8,0.69,
S-103,ridge,2026,2.24,9.2,1.21,4.2
S-104,middle,2024,1.68,11.5,,
S-104,middle,2025,1.77,11.7,0.42,
S-104,ridge,2024,1.13,11.6,0.34,
S-104,ridge,2025,1.42,12.3,0.28,
S-201,river,2026,2.94,8.6,,5.5
S-202,middle,2026,2.69,11.4,,7.1
S-203,ridge,2025,1.76,9.4,0.45,
S-203,ridge,2026,1.87,10.0,,7.9
