holiday,peak
Valentine's Day,2027-02-07
