import ./fixtures { room_with_every_case }

test "each of the ten classes has its own count and share" {
  expect summary(room_with_every_case()) == """
    Comfortable              1    1.8%
    Let in outdoor air       2    3.6%
    Heat                     3    5.5%
    Cool                     4    7.3%
    Dry                      5    9.1%
    Humidify                 6   10.9%
    Heat and dry             7   12.7%
    Heat and humidify        8   14.5%
    Cool and dry             9   16.4%
    Cool and humidify       10   18.2%
    Valid hours             55

    Condensation risk        8
    Rows left off            0

    """
}
