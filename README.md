# missing
Converts special codes such as 999 and N/A into typed reasons for absence, and chooses safe codes when writing to another convention.
