time,dam,flow
2027-04-11T12:00:00Z,High Tarn,30
2027-04-12T05:00:00Z,High Tarn,170
2027-04-12T07:00:00Z,High Tarn,40
2027-04-12T16:00:00Z,High Tarn,175
2027-04-12T20:00:00Z,High Tarn,30
2027-04-13T05:00:00Z,High Tarn,170
2027-04-13T08:00:00Z,High Tarn,40
2027-04-13T16:00:00Z,High Tarn,175
2027-04-13T20:00:00Z,High Tarn,60
2027-04-11T12:00:00Z,Alder Gorge,50
2027-04-12T03:00:00Z,Alder Gorge,150
2027-04-12T05:00:00Z,Alder Gorge,40
2027-04-12T17:00:00Z,Alder Gorge,140
2027-04-12T21:00:00Z,Alder Gorge,70
2027-04-13T06:00:00Z,Alder Gorge,190
2027-04-13T10:00:00Z,Alder Gorge,90
2027-04-13T17:00:00Z,Alder Gorge,190
2027-04-13T21:00:00Z,Alder Gorge,70
2027-04-11T12:00:00Z,Kettle Falls,60
2027-04-12T06:00:00Z,Kettle Falls,240
2027-04-12T08:00:00Z,Kettle Falls,90
2027-04-12T16:00:00Z,Kettle Falls,300
2027-04-12T21:00:00Z,Kettle Falls,50
2027-04-13T06:00:00Z,Kettle Falls,240
2027-04-13T09:00:00Z,Kettle Falls,80
2027-04-13T17:00:00Z,Kettle Falls,260
2027-04-13T20:00:00Z,Kettle Falls,85
2027-04-11T12:00:00Z,Saltford,90
2027-04-12T09:00:00Z,Saltford,160
2027-04-13T03:00:00Z,Saltford,130
2027-04-13T09:00:00Z,Saltford,150
2027-04-14T03:00:00Z,Saltford,100
