import ../model/herd { Head }
import ../model/ranch {
  Amount, Balance, Fee, Fine, Hundredths, Percent, Rate, SeasonLength, Share, Tenths, Weeks,
  WinterLength,
}

fn fits_the_type(limits: Limits, number: Int) -> Bool {
  match limits {
    :head => Head.of(number) is not none
    :amount => Amount.of(number) is not none
    :rate => Rate.of(number) is not none
    :percent => Percent.of(number) is not none
    :fine => Fine.of(Tenths.units(number * 10)) is not none
    :fee => Fee.of(Hundredths.units(number * 100)) is not none
    :weeks => Weeks.of(number) is not none
    :balance => Balance.of(number) is not none
    :season_length => SeasonLength.of(number) is not none
    :winter_length => WinterLength.of(number) is not none
    :share => Share.of(number) is not none
  }
}

test "the limits that the browser is given are those of the types" {
  for limits in Limits.all {
    edges = [limits.least - 1, limits.least, limits.most, limits.most + 1]
    expect edges.map(number => fits_the_type(limits, number)) == [false, true, true, false]
  }
}
