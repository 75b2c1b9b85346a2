// A small run, and some findings on it, for the tests of scoring.

pub const first_book = """
  meter,east_m,north_m,digits,visit,date,reading
  1,-69,-20,5,0,2025-03-01,99135
  1,-69,-20,5,1,2025-04-01,99321
  1,-69,-20,5,2,2025-05-01,99511
  1,-69,-20,5,3,2025-06-01,99712
  1,-69,-20,5,4,2025-07-01,99921
  1,-69,-20,5,5,2025-08-01,00147
  1,-69,-20,5,6,2025-09-01,00379
  1,-69,-20,5,7,2025-10-01,00630
  1,-69,-20,5,8,2025-11-01,00809
  1,-69,-20,5,9,2025-12-01,00989
  2,-65,-52,4,0,2025-03-01,9806
  2,-65,-52,4,1,2025-04-01,9966
  2,-65,-52,4,2,2025-05-01,0135
  2,-65,-52,4,3,2025-06-01,0327
  2,-65,-52,4,4,2025-07-01,0523
  2,-65,-52,4,5,2025-08-01,0723
  2,-65,-52,4,6,2025-09-01,0938
  2,-65,-52,4,7,2025-10-01,1137
  2,-65,-52,4,8,2025-11-01,1322
  2,-65,-52,4,9,2025-12-01,1477

  """

pub const second_book = """
  meter,east_m,north_m,digits,visit,date,reading
  3,-51,-21,4,0,2025-03-15,3375
  3,-51,-21,4,1,2025-04-15,3548
  3,-51,-21,4,2,2025-05-15,7330
  3,-51,-21,4,3,2025-06-15,3934
  3,-51,-21,4,4,2025-07-15,4129
  3,-51,-21,4,5,2025-08-15,4129
  3,-51,-21,4,6,2025-09-15,4129
  3,-51,-21,4,7,2025-10-15,4129
  3,-51,-21,4,8,2025-11-15,4311
  3,-51,-21,4,9,2025-12-15,4744
  4,-46,-52,5,0,2025-03-15,45315
  4,-46,-52,5,1,2025-04-15,45315
  4,-46,-52,5,2,2025-05-15,45315
  4,-46,-52,5,3,2025-06-15,45315
  4,-46,-52,5,4,2025-07-15,45315
  4,-46,-52,5,5,2025-08-15,45534
  4,-46,-52,5,6,2025-09-15,54759
  4,-46,-52,5,7,2025-10-15,45971
  4,-46,-52,5,8,2025-11-15,46153
  4,-46,-52,5,9,2025-12-15,46316

  """

pub const key = """
  route,meter,visit,last_visit,kind,date,book_reading,true_reading,true_consumption
  1,1,5,5,rollover,2025-08-01,00147,00147,226
  1,1,7,7,swap,2025-10-01,00630,00603,224
  1,2,2,2,rollover,2025-05-01,0135,0135,169
  2,3,2,2,swap,2025-05-15,7330,3730,182
  2,3,5,7,stuck,2025-08-15,4129,4129,634
  2,3,9,9,swap,2025-12-15,4744,4474,163
  2,4,1,4,stuck,2025-04-15,45315,45315,785
  2,4,6,6,swap,2025-09-15,54759,45759,225

  """

// A validator that takes each drop for a rollover, and each repeat for a stuck meter.
pub const naive_findings = """
  meter,visit,kind
  1,5,rollover
  2,2,rollover
  3,3,rollover
  3,5,stuck
  3,6,stuck
  3,7,stuck
  4,1,stuck
  4,2,stuck
  4,3,stuck
  4,4,stuck
  4,7,rollover

  """

// These earn every verdict.
pub const mixed_findings = """
  meter,visit,kind
  4,7,swap
  1,5,rollover
  3,8,
  1,5,swap
  1,8,
  3,2,swap
  3,3,swap
  3,7,
  3,8,stuck
  4,2,stuck
  4,4,rollover
  4,7,rollover
  2,3,
  2,0,swap

  """
