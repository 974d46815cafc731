// Which remedy an hour gets, and how much of it.
import server/scenarios
import ../main { Inputs, expect_report }

test "each of the ten classes is counted, and listed with its amount" with scenarios {
  room = """
    time,indoor_c,indoor_rh,outdoor_c,outdoor_rh
    2026-03-02 00:00,30,10,35,5
    2026-03-02 01:00,30,60,32,70
    2026-03-02 02:00,17,20,-5,80
    2026-03-02 03:00,18,95,10,90
    2026-03-02 04:00,23,15,0,50
    2026-03-02 05:00,23,80,25,90
    2026-03-02 06:00,29,35,33,40
    2026-03-02 07:00,17,50,2,80
    2026-03-02 08:00,28,35,20,50
    2026-03-02 09:00,23,45,20,50
    """
  report = """
    Comfortable              1   10.0%
    Let in outdoor air       1   10.0%
    Heat                     1   10.0%
    Cool                     1   10.0%
    Dry                      1   10.0%
    Humidify                 1   10.0%
    Heat and dry             1   10.0%
    Heat and humidify        1   10.0%
    Cool and dry             1   10.0%
    Cool and humidify        1   10.0%
    Valid hours             10

    Condensation risk        1
    Rows left off            0

    2026-03-02 09:00: 23 °C and 45% indoors, 20 °C and 50% outdoors. Comfortable.
    2026-03-02 08:00: 28 °C and 35% indoors, 20 °C and 50% outdoors. Let in outdoor air: 25.0% outdoor air.
    2026-03-02 07:00: 17 °C and 50% indoors, 2 °C and 80% outdoors. Heat: +3.00 °C.
    2026-03-02 06:00: 29 °C and 35% indoors, 33 °C and 40% outdoors. Cool: -3.00 °C.
    2026-03-02 05:00: 23 °C and 80% indoors, 25 °C and 90% outdoors. Dry: -3.752 g/kg.
    2026-03-02 04:00: 23 °C and 15% indoors, 0 °C and 50% outdoors. Humidify: +2.287 g/kg.
    2026-03-02 03:00: 18 °C and 95% indoors, 10 °C and 90% outdoors. Heat and dry: +2.00 °C and -1.697 g/kg. Condensation risk on a wall at 15.60 °C.
    2026-03-02 02:00: 17 °C and 20% indoors, -5 °C and 80% outdoors. Heat and humidify: +3.00 °C and +2.507 g/kg.
    2026-03-02 01:00: 30 °C and 60% indoors, 32 °C and 70% outdoors. Cool and dry: -4.00 °C and -5.097 g/kg.
    2026-03-02 00:00: 30 °C and 10% indoors, 35 °C and 5% outdoors. Cool and humidify: -4.00 °C and +2.374 g/kg.

    """
  expect_report(Inputs { room }, "--list", report)
}

test "a zone that's given by humidity includes its corners, and nothing past its edges"
    with scenarios {
  zone = "temp_c,rh\n20,30\n26,30\n26,60\n20,60\n20,30\n"
  room = """
    time,indoor_c,indoor_rh,outdoor_c,outdoor_rh
    2026-03-02 00:00,20,30,20,30
    2026-03-02 01:00,26,60,26,60
    2026-03-02 02:00,20,60.01,20,60.01
    2026-03-02 03:00,19.99,45,19.99,45
    2026-03-02 04:00,21,66,21,66
    """
  report = """
    Comfortable              2   40.0%
    Heat                     1   20.0%
    Dry                      2   40.0%
    Valid hours              5

    Condensation risk        0
    Rows left off            0

    2026-03-02 00:00: 20 °C and 30% indoors, 20 °C and 30% outdoors. Comfortable.
    2026-03-02 01:00: 26 °C and 60% indoors, 26 °C and 60% outdoors. Comfortable.
    2026-03-02 03:00: 19.99 °C and 45% indoors, 19.99 °C and 45% outdoors. Heat: +0.01 °C.
    2026-03-02 02:00: 20 °C and 60.01% indoors, 20 °C and 60.01% outdoors. Dry: -0.001 g/kg.
    2026-03-02 04:00: 21 °C and 66% indoors, 21 °C and 66% outdoors. Dry: -0.972 g/kg.

    """
  expect_report(Inputs { room, zone }, "--list", report)
}

test "an amount that would go right through a tip of the zone says almost" with scenarios {
  zone = "temp_c,g_per_kg\n20,4\n21,4\n23,10\n"
  room = """
    time,indoor_c,indoor_rh,outdoor_c,outdoor_rh
    2026-03-02 00:00,19,71.43,19,71.43
    """
  report = """
    Heat                     1  100.0%
    Valid hours              1

    Condensation risk        0
    Rows left off            0

    2026-03-02 00:00: 19 °C and 71.43% indoors, 19 °C and 71.43% outdoors. Heat: almost +4.00 °C.

    """
  expect_report(Inputs { room, zone }, "--list", report)
}
