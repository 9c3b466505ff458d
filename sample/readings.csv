time,dam,level,turbine,spill
2027-04-12T05:00:00Z,High Tarn,610.72,168,0
2027-04-12T05:00:00Z,Alder Gorge,417.75,41,0
2027-04-12T05:00:00Z,Kettle Falls,242.9,60,0
2027-04-12T05:00:00Z,Saltford,55.2,90,0
2027-04-12T06:00:00Z,High Tarn,610.51,169,0
2027-04-12T06:00:00Z,Alder Gorge,417.76,40,0
2027-04-12T06:00:00Z,Kettle Falls,242.91,205,0
2027-04-12T06:00:00Z,Saltford,55.16,90,0
