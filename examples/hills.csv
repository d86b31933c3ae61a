variety,block,hill,year,yield,alpha,linalool,thiols
Cascade,river,1,2024,1.66,9.1,,
Cascade,river,1,2025,1.66,7.5,,6.8
Cascade,river,1,2026,1.72,7.9,0.77,6.0
Nugget,river,2,2024,,9.2,,
Nugget,river,2,2025,1.75,9.0,,4.0
Nugget,river,2,2026,1.87,9.4,0.72,3.3
S1,river,3,2024,2.52,7.1,,
S1,river,3,2025,2.57,5.6,,4.1
S1,river,3,2026,2.39,6.0,0.33,5.6
S3,river,4,2024,2.75,9.0,,
S3,river,4,2025,2.47,7.8,,3.5
S3,river,4,2026,2.36,8.3,0.95,4.6
S4,river,5,2024,1.92,9.8,,
S4,river,5,2025,2.07,9.5,,5.4
S4,river,5,2026,1.57,8.2,0.63,6.1
Cascade,middle,1,2024,1.67,8.5,,
Cascade,middle,1,2025,1.90,8.7,,
Cascade,middle,1,2026,1.62,9.2,0.71,
Nugget,middle,2,2024,1.03,10.2,,
Nugget,middle,2,2025,1.09,9.2,,
Nugget,middle,2,2026,0.87,11.2,0.59,
S1,middle,3,2024,2.01,NA,,
S1,middle,3,2025,1.91,NA,,
S1,middle,3,2026,1.96,NA,0.43,
S2,middle,4,2024,1.76,11.1,,
S2,middle,4,2025,1.83,10.0,,
S2,middle,4,2026,1.80,9.8,0.89,
S5,middle,5,2024,1.56,9.2,,
S5,middle,5,2025,1.42,9.6,,
S5,middle,5,2026,1.31,8.1,0.63,
Cascade,ridge,1,2024,1.45,8.8,,
Cascade,ridge,1,2025,1.60,7.5,,
Cascade,ridge,1,2026,1.22,9.3,0.91,
Nugget,ridge,2,2025,1.47,10.2,,
Nugget,ridge,2,2026,1.13,10.9,0.67,
S2,ridge,3,2024,1.59,11.0,,
S2,ridge,3,2025,,10.3,,
S2,ridge,3,2026,1.36,10.2,0.92,
S6,ridge,4,2024,1.34,6.8,,
S7,ridge,4,2025,1.50,9.7,,
S7,ridge,4,2026,1.41,9.1,0.83,
