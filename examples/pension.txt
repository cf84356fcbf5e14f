Discount_rate	=Assumptions!$B$2
Assumptions!A1	Assumption
Assumptions!B1	Value
Assumptions!A2	Discount rate
Assumptions!B2	4.5%
Assumptions!A3	Salary growth
Assumptions!B3	3.0%
Assumptions!A4	Accrual rate
Assumptions!B4	=1/60
Assumptions!A5	Retirement age
Assumptions!B5	65
Assumptions!A6	Scenario sheet
Assumptions!B6	Mortality
Mortality!A1	Age
Mortality!B1	Annuity factor
Mortality!A2	60
Mortality!B2	18.9
Mortality!A3	62
Mortality!B3	17.8
Mortality!A4	65
Mortality!B4	16.1
Mortality!A5	67
Mortality!B5	14.9
Members!A1	Member
Members!B1	Age
Members!C1	Salary
Members!D1	Service
Members!E1	Years to go
Members!F1	Final salary
Members!G1	Pension
Members!H1	Liability
Members!A2	Abbott
Members!B2	58
Members!C2	52000
Members!D2	31
Members!E2	=MAX(Assumptions!$B$5-B2,0)
Members!F2	=C2*(1+Assumptions!$B$3)^E2
Members!G2	=F2*D2*Assumptions!$B$4
Members!H2	=G2*VLOOKUP(Assumptions!$B$5,Mortality!$A$2:$B$5,2)/(1+Discount_rate)^E2
Members!A3	Baptiste
Members!B3	44
Members!C3	61500
Members!D3	12
Members!E3	=MAX(Assumptions!$B$5-B3,0)
Members!F3	=C3*(1+Assumptions!$B$3)^E3
Members!G3	=F3*D3*Assumptions!$B$4
Members!H3	=G3*VLOOKUP(Assumptions!$B$5,Mortality!$A$2:$B$5,2)/(1+Discount_rate)^E3
Members!A4	Chen
Members!B4	37
Members!C4	48200
Members!D4	9
Members!E4	=MAX(Assumptions!$B$5-B4,0)
Members!F4	=C4*(1+Assumptions!$B$3)^E4
Members!G4	=F4*D4*Assumptions!$B$4
Members!H4	=G4*VLOOKUP(Assumptions!$B$5,Mortality!$A$2:$B$5,2)/(1+Discount_rate)^E4
Members!A5	Dlamini
Members!B5	51
Members!C5	73000
Members!D5	22
Members!E5	=MAX(Assumptions!$B$5-B5,0)
Members!F5	81000
Members!G5	=F5*D5*Assumptions!$B$4
Members!H5	=G5*VLOOKUP(Assumptions!$B$5,Mortality!$A$2:$B$5,2)/(1+Discount_rate)^E5
Members!A6	Eriksen
Members!B6	29
Members!C6	35400
Members!D6	4
Members!E6	=MAX(Assumptions!$B$5-B6,0)
Members!F6	=C6*(1+Assumptions!$B$3)^E6
Members!G6	=F6*D6*Assumptions!$B$4
Members!H6	=G6*VLOOKUP(Assumptions!$B$5,Mortality!$A$2:$B$5,2)/(1+Discount_rate)^E6
Members!A7	Farouk
Members!B7	62
Members!C7	58900
Members!D7	35
Members!E7	=MAX(Assumptions!$B$5-B7,0)
Members!F7	=C7*(1+Assumptions!$B$3)^E7
Members!G7	=F7*D7*Assumptions!$B$4
Members!H7	=G7*VLOOKUP(Assumptions!$B$5,Mortality!$A$2:$B$5,2)/(1+Discount_rate)^E7
Members!A8	Garcia
Members!B8	47
Members!C8	44100
Members!D8	18
Members!E8	=MAX(Assumptions!$B$5-B8,0)
Members!F8	=C8*(1+Assumptions!$B$3)^E8
Members!G8	=F8*D8*Assumptions!B4
Members!H8	=G8*VLOOKUP(Assumptions!$B$5,Mortality!$A$2:$B$5,2)/(1+Discount_rate)^E8
Members!A9	Huang
Members!B9	33
Members!C9	39800
Members!D9	7
Members!E9	=MAX(Assumptions!$B$5-B9,0)
Members!F9	=C9*(1+Assumptions!$B$3)^E9
Members!G9	=F9*D9*Assumptions!$B$4
Members!H9	=G9*VLOOKUP(Assumptions!$B$5,Mortality!$A$2:$B$5,2)/(1+Discount_rate)^E9
Members!A10	Ivanova
Members!B10	55
Members!C10	67300
Members!D10	27
Members!E10	=MAX(Assumptions!$B$5-B10,0)
Members!F10	=C10*(1+Assumptions!$B$3)^E10
Members!G10	=F10*D10*Assumptions!$B$4
Members!H10	=G10*VLOOKUP(Assumptions!$B$5,Mortality!$A$2:$B$5,2)/(1+Discount_rate)^E10
Members!A11	Jones
Members!B11	41
Members!C11	50600
Members!D11	15
Members!E11	=MAX(Assumptions!$B$5-B11,0)
Members!F11	=C11*(1+Assumptions!$B$3)^E11
Members!G11	=F11*D11*Assumptions!$B$4
Members!H11	0
Summary!A1	Total pension
Summary!B1	=SUM(Members!G2:G11)
Summary!A2	Total liability
Summary!B2	=SUM(Members!H:H)
Summary!A3	Factor used
Summary!B3	=INDIRECT(Assumptions!B6&"!B4")
