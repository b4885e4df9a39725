{"documents": [
  {"date": "1871-03-02", "kind": "root", "reference": "Patent 4417", "giver": "United States", "receivers": "Elias Hale", "parcels": "Home Place, Creek Forty", "rights": "both", "share": "all", "basis": "whole", "note": ""},
  {"date": "1902-11-19", "kind": "inheritance", "reference": "Probate 212", "giver": "Elias Hale", "receivers": "Martha Hale 1/3, Amos Hale, Ruth Boyd, Silas Hale", "parcels": "all", "rights": "both", "share": "all", "basis": "own_share", "note": ""},
  {"date": "1911-02", "kind": "inheritance", "reference": "Probate 388", "giver": "Martha Hale", "receivers": "Amos Hale, Ruth Boyd, Silas Hale", "parcels": "all", "rights": "both", "share": "all", "basis": "own_share", "note": ""},
  {"date": "1921-06-04", "kind": "deed", "reference": "Book 31 p. 77", "giver": "Silas Hale", "receivers": "Redbud Oil Co", "parcels": "Home Place, Creek Forty", "rights": "minerals", "share": "1/2", "basis": "own_share", "note": ""},
  {"date": "1924-09-15", "kind": "deed", "reference": "Book 36 p. 12", "giver": "Silas Hale", "receivers": "Amos Hale", "parcels": "Home Place, Creek Forty", "rights": "surface", "share": "all", "basis": "own_share", "note": ""},
  {"date": "1926-01-08", "kind": "deed", "reference": "Book 38 p. 203", "giver": "Silas Hale", "receivers": "T. J. Mercer", "parcels": "Home Place", "rights": "minerals", "share": "1/4", "basis": "whole", "note": ""},
  {"date": "1938", "kind": "death", "reference": "Obituary, County Herald", "giver": "Silas Hale", "receivers": "", "parcels": "", "rights": "both", "share": "all", "basis": "own_share", "note": "Died out of state. No probate found."},
  {"date": "1947-04-30", "kind": "inheritance", "reference": "Probate 1140", "giver": "Amos Hale", "receivers": "Clara Hale, Walter Hale", "parcels": "all", "rights": "both", "share": "all", "basis": "own_share", "note": ""},
  {"date": "1953-08-21", "kind": "inheritance", "reference": "Probate 1372", "giver": "Ruth Boyd", "receivers": "June Boyd", "parcels": "Home Place, Creek Forty", "rights": "surface", "share": "all", "basis": "own_share", "note": "The will has no residuary clause."},
  {"date": "1961-05-17", "kind": "deed", "reference": "Book 88 p. 45", "giver": "Walter Hale", "receivers": "Clara Hale", "parcels": "Creek Forty", "rights": "surface", "share": "1/4", "basis": "whole", "note": ""},
  {"date": "1974-10-02", "kind": "deed", "reference": "Book 131 p. 9", "giver": "Harold Boyd", "receivers": "Dale Kemp", "parcels": "Creek Forty", "rights": "surface", "share": "all", "basis": "own_share", "note": ""},
  {"date": "1988-12-27", "kind": "inheritance", "reference": "Probate 2905", "giver": "Clara Hale", "receivers": "Nora Diaz, Peter Hale, Lucy Hale", "parcels": "all", "rights": "both", "share": "all", "basis": "own_share", "note": ""},
  {"date": "1996-03-11", "kind": "inheritance", "reference": "Probate 3318", "giver": "Walter Hale", "receivers": "Ben Hale 2/3, Nora Diaz", "parcels": "all", "rights": "both", "share": "all", "basis": "own_share", "note": ""},
  {"date": "2004-07-09", "kind": "deed", "reference": "Book 260 p. 118", "giver": "June Boyd", "receivers": "Nora Diaz", "parcels": "Home Place", "rights": "surface", "share": "1/2", "basis": "own_share", "note": ""}
]}
