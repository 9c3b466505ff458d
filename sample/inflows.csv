time,dam,flow
2027-04-12T00:00:00Z,High Tarn,55
2027-04-12T10:00:00Z,High Tarn,110
2027-04-13T02:00:00Z,High Tarn,60
2027-04-12T00:00:00Z,Alder Gorge,10
2027-04-12T11:00:00Z,Alder Gorge,70
2027-04-12T14:00:00Z,Alder Gorge,190
2027-04-12T18:00:00Z,Alder Gorge,80
2027-04-12T22:00:00Z,Alder Gorge,25
2027-04-13T08:00:00Z,Alder Gorge,10
2027-04-12T00:00:00Z,Kettle Falls,15
2027-04-12T00:00:00Z,Saltford,15
