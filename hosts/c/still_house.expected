  measure: 9000 and 0 liters
  shut valve 1
  shut valve 5
  open valve 2
  open valve 3
  open valve 4
  open valve 0
  pump 9000 liters
  shut valve 0
  drain
  shut valve 2
  shut valve 3
  shut valve 4
  rinse
  measure: 0 and 8997 liters
RECORD 101: sent 9000 = received 8997 + difference 3
  measure: 5200 and 14000 liters
  shut valve 0
  shut valve 4
  open valve 2
  open valve 3
  open valve 5
  open valve 1
  pump 5000 liters
  shut valve 1
  drain
  shut valve 2
  shut valve 3
  shut valve 5
  measure: 200 and 18997 liters
RECORD 102: sent 5000 = received 4997 + difference 3
