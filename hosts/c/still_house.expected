  measure: 9000 and 0 liters
  shut valve 1
  shut valve 5
  open valve 2
  open valve 3
  open valve 4
  open valve 0
  pump 9000 liters
  shut valve 0
  drain
  shut valve 2
  shut valve 3
  shut valve 4
  rinse
  measure: 0 and 8997 liters
RECORD 101: sent 9000 = received 8997 + difference 3
  measure: 5200 and 14000 liters
  shut valve 0
  shut valve 4
  open valve 2
  open valve 3
  open valve 5
  open valve 1
  pump 5000 liters
  shut valve 1
  drain
  shut valve 2
  shut valve 3
  shut valve 5
  measure: 200 and 18997 liters
RECORD 102: sent 5000 = received 4997 + difference 3
  shut valve 4
  take stock: 8957 liters
ENTRY for vat 0: first +9000, balance 9000, by 101
ENTRY for vat 2: first +0, balance 0, by 101
ENTRY for vat 0: sent -9000, balance 0, by 101
ENTRY for vat 2: received +8997, balance 8997, by 101
ENTRY for vat 1: first +5200, balance 5200, by 102
ENTRY for vat 3: first +14000, balance 14000, by 102
ENTRY for vat 1: sent -5000, balance 200, by 102
ENTRY for vat 3: received +4997, balance 18997, by 102
ENTRY for vat 2: checked -40, balance 8957, by 103, suspect valve 4
