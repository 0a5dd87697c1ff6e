party,arrives,first meal,leaves,last meal,standard,vegetarian,vegan
Staff,2027-03-01,breakfast,2027-03-14,dinner,6,,
Okafor,2027-03-01,lunch,2027-03-05,breakfast,3,1,
Lindqvist,2027-03-04,dinner,2027-03-09,breakfast,4,,2
Birding tour,2027-03-09,lunch,2027-03-14,breakfast,6,2,
