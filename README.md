# Spreadsheet Formula Explorer
A full-screen terminal program for reviewing the formulas of a large workbook.

    stet build -o tmp/formula-explorer
    tmp/formula-explorer FILE

Each line of FILE has an address such as `Sheet1!B7`, a tab and that cell's contents.
