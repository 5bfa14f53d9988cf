# A small company's tax workpapers. The figures are made up.

[Rates]
A1 Federal rate
B1 21%
A2 Bonus share
B2 40%
A3 Loan rate
B3 7.25%
name FederalRate $B$1

A5 First-year rates
A6 Years
B6 Rate
A7 5
B7 20%
A8 7
B8 14.29%
A9 15
B9 5%

[Assets]
A1 Asset
B1 Cost
C1 Years
D1 Bonus depreciation
E1 Regular depreciation
A2 Oven 1
B2 12,800
C2 7
D2 =B2*Rates!$B$2
E2 =(B2-D2)*VLOOKUP(C2,Rates!$A$7:$B$9,2)
A3 Van 1
B3 16,300
C3 5
D3 =B3*Rates!$B$2
E3 =(B3-D3)*VLOOKUP(C3,Rates!$A$7:$B$9,2)
A4 Mixer 1
B4 6,000
C4 7
D4 =B4*Rates!$B$2
E4 =(B4-D4)*VLOOKUP(C4,Rates!$A$7:$B$9,2)
A5 Freezer 1
B5 37,700
C5 7
D5 =B5*Rates!$B$2
E5 =(B5-D5)*VLOOKUP(C5,Rates!$A$7:$B$9,2)
A6 Laptop 1
B6 21,000
C6 5
D6 =B6*Rates!$B$2
E6 =(B6-D6)*VLOOKUP(C6,Rates!$A$7:$B$9,2)
A7 Shelving 1
B7 25,300
C7 7
D7 =B7*Rates!$B$2
E7 =(B7-D7)*VLOOKUP(C7,Rates!$A$7:$B$9,2)
A8 Paving 1
B8 8,700
C8 15
D8 =B8*Rates!$B$2
E8 =(B8-D8)*VLOOKUP(C8,Rates!$A$7:$B$9,2)
A9 Register 1
B9 5,400
C9 5
D9 =B9*Rates!$B$2
E9 =(B9-D9)*VLOOKUP(C9,Rates!$A$7:$B$9,2)
A10 Oven 2
B10 4,200
C10 7
D10 =B10*Rates!$B$2
E10 =(B10-D10)*VLOOKUP(C10,Rates!$A$7:$B$9,2)
A11 Van 2
B11 1,800
C11 5
D11 =B11*Rates!$B$2
E11 =(B11-D11)*VLOOKUP(C11,Rates!$A$7:$B$9,2)
A12 Mixer 2
B12 21,300
C12 7
D12 =B12*Rates!$B$2
E12 =(B12-D12)*VLOOKUP(C12,Rates!$A$7:$B$9,2)
A13 Freezer 2
B13 28,900
C13 7
D13 =B13*Rates!$B$2
E13 =(B13-D13)*VLOOKUP(C13,Rates!$A$7:$B$9,2)
A14 Laptop 2
B14 15,600
C14 5
D14 =B14*Rates!$B$2
E14 =(B14-D14)*VLOOKUP(C14,Rates!$A$7:$B$9,2)
A15 Shelving 2
B15 39,900
C15 7
D15 =B15*Rates!$B$2
E15 =(B15-D15)*VLOOKUP(C15,Rates!$A$7:$B$9,2)
A16 Paving 2
B16 3,800
C16 15
D16 =B16*Rates!$B$2
E16 =(B16-D16)*VLOOKUP(C16,Rates!$A$7:$B$9,2)
A17 Register 2
B17 12,100
C17 5
D17 =B17*Rates!$B$2
E17 =(B17-D17)*VLOOKUP(C17,Rates!$A$7:$B$9,2)
A18 Oven 3
B18 27,400
C18 7
D18 =B18*Rates!$B$2
E18 =(B18-D18)*VLOOKUP(C18,Rates!$A$7:$B$9,2)
A19 Van 3
B19 28,200
C19 5
D19 =B19*Rates!$B$2
E19 =(B19-D19)*VLOOKUP(C19,Rates!$A$7:$B$9,2)
A20 Mixer 3
B20 19,200
C20 7
D20 =B20*Rates!$B$2
E20 =(B20-D20)*VLOOKUP(C20,Rates!$A$7:$B$9,2)
A21 Freezer 3
B21 14,900
C21 7
D21 =B21*Rates!$B$2
E21 =(B21-D21)*VLOOKUP(C21,Rates!$A$7:$B$9,2)
A22 Laptop 3
B22 9,600
C22 5
D22 =B22*Rates!$B$2
E22 =(B22-D22)*VLOOKUP(C22,Rates!$A$7:$B$9,2)
A23 Shelving 3
B23 6,200
C23 7
D23 =B23*Rates!$B$2
E23 =(B23-D23)*VLOOKUP(C23,Rates!$A$7:$B$9,2)
A24 Paving 3
B24 14,200
C24 15
D24 =B24*Rates!$B$2
E24 =(B24-D24)*VLOOKUP(C24,Rates!$A$7:$B$9,2)
A25 Register 3
B25 11,700
C25 5
D25 =B25*Rates!$B$2
E25 =(B25-D25)*VLOOKUP(C25,Rates!$A$7:$B$9,2)
A26 Oven 4
B26 2,100
C26 7
D26 =B26*Rates!$B$2
E26 =(B26-D26)*VLOOKUP(C26,Rates!$A$7:$B$9,2)
A27 Van 4
B27 33,600
C27 5
D27 =B27*Rates!$B$2
E27 =(B27-D27)*VLOOKUP(C27,Rates!$A$7:$B$9,2)
A28 Mixer 4
B28 14,100
C28 7
D28 =B28*Rates!$B$2
E28 =(B28-D28)*VLOOKUP(C28,Rates!$A$7:$B$9,2)
A29 Freezer 4
B29 14,700
C29 7
D29 =B29*Rates!$B$2
E29 =(B29-D29)*VLOOKUP(C29,Rates!$A$7:$B$9,2)
A30 Laptop 4
B30 10,700
C30 5
D30 =B30*Rates!$B$2
E30 =(B30-D30)*VLOOKUP(C30,Rates!$A$7:$B$9,2)
A31 Shelving 4
B31 9,200
C31 7
D31 =B31*Rates!$B$2
E31 =(B31-D31)*VLOOKUP(C31,Rates!$A$7:$B$9,2)
A32 Paving 4
B32 16,600
C32 15
D32 =B32*Rates!$B$2
E32 =(B32-D32)*VLOOKUP(C32,Rates!$A$7:$B$9,2)
A33 Register 4
B33 15,600
C33 5
D33 =B33*Rates!$B$2
E33 =(B33-D33)*VLOOKUP(C33,Rates!$A$7:$B$9,2)
A34 Oven 5
B34 32,900
C34 7
D34 =B34*Rates!$B$2
E34 =(B34-D34)*VLOOKUP(C34,Rates!$A$7:$B$9,2)
A35 Van 5
B35 38,200
C35 5
D35 =B35*Rates!$B$2
E35 =(B35-D35)*VLOOKUP(C35,Rates!$A$7:$B$9,2)
A36 Mixer 5
B36 19,800
C36 7
D36 =B36*Rates!$B$2
E36 =(B36-D36)*VLOOKUP(C36,Rates!$A$7:$B$9,2)
A37 Freezer 5
B37 5,200
C37 7
D37 =B37*Rates!$B$2
E37 =(B37-D37)*VLOOKUP(C37,Rates!$A$7:$B$9,2)
A38 Laptop 5
B38 31,800
C38 5
D38 =B38*Rates!$B$2
E38 =(B38-D38)*VLOOKUP(C38,Rates!$A$7:$B$9,2)
A39 Shelving 5
B39 18,000
C39 7
D39 =B39*Rates!$B$2
E39 =(B39-D39)*VLOOKUP(C39,Rates!$A$7:$B$9,2)
A40 Paving 5
B40 35,100
C40 15
D40 =B40*Rates!$B$2
E40 =(B40-D40)*VLOOKUP(C40,Rates!$A$7:$B$9,2)
A41 Register 5
B41 20,600
C41 5
D41 =B41*Rates!$B$2
E41 =(B41-D41)*VLOOKUP(C41,Rates!$A$7:$B$9,2)
A42 Oven 6
B42 26,700
C42 7
D42 =B42*Rates!$B$2
E42 =(B42-D42)*VLOOKUP(C42,Rates!$A$7:$B$9,2)
A43 Van 6
B43 13,500
C43 5
D43 =B43*Rates!$B$2
E43 =(B43-D43)*VLOOKUP(C43,Rates!$A$7:$B$9,2)
A44 Mixer 6
B44 9,900
C44 7
D44 =B44*Rates!$B$2
E44 =(B44-D44)*VLOOKUP(C44,Rates!$A$7:$B$9,2)
A45 Freezer 6
B45 13,400
C45 7
D45 =B45*Rates!$B$2
E45 =(B45-D45)*VLOOKUP(C45,Rates!$A$7:$B$9,2)
A46 Laptop 6
B46 25,000
C46 5
D46 =B46*Rates!$B$2
E46 =(B46-D46)*VLOOKUP(C46,Rates!$A$7:$B$9,2)
A47 Shelving 6
B47 15,100
C47 7
D47 =B47*Rates!$B$2
E47 =(B47-D47)*VLOOKUP(C47,Rates!$A$7:$B$9,2)
A48 Paving 6
B48 5,300
C48 15
D48 =B48*Rates!$B$2
E48 =(B48-D48)*VLOOKUP(C48,Rates!$A$7:$B$9,2)
A49 Register 6
B49 28,800
C49 5
D49 =B49*Rates!$B$2
E49 =(B49-D49)*VLOOKUP(C49,Rates!$A$7:$B$9,2)
A50 Oven 7
B50 16,100
C50 7
D50 =B50*Rates!$B$2
E50 =(B50-D50)*VLOOKUP(C50,Rates!$A$7:$B$9,2)
A51 Van 7
B51 1,100
C51 5
D51 =B51*Rates!$B$2
E51 =(B51-D51)*VLOOKUP(C51,Rates!$A$7:$B$9,2)
A52 Mixer 7
B52 15,700
C52 7
D52 =B52*Rates!$B$2
E52 =(B52-D52)*VLOOKUP(C52,Rates!$A$7:$B$9,2)
A53 Freezer 7
B53 30,100
C53 7
D53 =B53*Rates!$B$2
E53 =(B53-D53)*VLOOKUP(C53,Rates!$A$7:$B$9,2)
A54 Laptop 7
B54 36,800
C54 5
D54 =B54*Rates!$B$2
E54 =(B54-D54)*VLOOKUP(C54,Rates!$A$7:$B$9,2)
A55 Shelving 7
B55 16,700
C55 7
D55 =B55*Rates!$B$2
E55 =(B55-D55)*VLOOKUP(C55,Rates!$A$7:$B$9,2)
A56 Paving 7
B56 39,900
C56 15
D56 =B56*Rates!$B$2
E56 =(B56-D56)*VLOOKUP(C56,Rates!$A$7:$B$9,2)
A57 Register 7
B57 26,800
C57 5
D57 =B57*Rates!$B$2
E57 1,250.00
A58 Oven 8
B58 10,700
C58 7
D58 =B58*Rates!$B$2
E58 =(B58-D58)*VLOOKUP(C58,Rates!$A$7:$B$9,2)
A59 Van 8
B59 21,900
C59 5
D59 =B59*Rates!$B$2
E59 =(B59-D59)*VLOOKUP(C59,Rates!$A$7:$B$9,2)
A60 Mixer 8
B60 22,400
C60 7
D60 =B60*Rates!$B$2
E60 =(B60-D60)*VLOOKUP(C60,Rates!$A$7:$B$9,2)
A61 Freezer 8
B61 31,400
C61 7
D61 =B61*Rates!$B$2
E61 =(B61-D61)*VLOOKUP(C61,Rates!$A$7:$B$9,2)
A62 Laptop 8
B62 15,500
C62 5
D62 =B62*Rates!$B$2
E62 =(B62-D62)*VLOOKUP(C62,Rates!$A$7:$B$9,2)
A63 Shelving 8
B63 22,800
C63 7
D63 =B63*Rates!$B$2
E63 =(B63-D63)*VLOOKUP(C63,Rates!$A$7:$B$9,2)
A64 Paving 8
B64 23,900
C64 15
D64 =B64*Rates!$B$2
E64 =(B64-D64)*VLOOKUP(C64,Rates!$A$7:$B$9,2)
A65 Register 8
B65 9,000
C65 5
D65 =B65*Rates!$B$2
E65 =(B65-D65)*VLOOKUP(C65,Rates!$A$7:$B$9,2)
A66 Oven 9
B66 12,700
C66 7
D66 =B66*Rates!$B$2
E66 =(B66-D66)*VLOOKUP(C66,Rates!$A$7:$B$9,2)
A67 Van 9
B67 16,400
C67 5
D67 =B67*Rates!$B$2
E67 =(B67-D67)*VLOOKUP(C67,Rates!$A$7:$B$9,2)
A68 Mixer 9
B68 14,000
C68 7
D68 =B68*Rates!$B$2
E68 =(B68-D68)*VLOOKUP(C68,Rates!$A$7:$B$9,2)
A69 Freezer 9
B69 3,000
C69 7
D69 =B69*Rates!$B$2
E69 =(B69-D69)*VLOOKUP(C69,Rates!$A$7:$B$9,2)
A70 Laptop 9
B70 4,900
C70 5
D70 =B70*Rates!$B$2
E70 =(B70-D70)*VLOOKUP(C70,Rates!$A$7:$B$9,2)
A71 Shelving 9
B71 3,100
C71 7
D71 =B71*Rates!$B$2
E71 =(B71-D71)*VLOOKUP(C71,Rates!$A$7:$B$9,2)
A72 Paving 9
B72 24,400
C72 15
D72 =B72*Rates!$B$2
E72 =(B72-D72)*VLOOKUP(C72,Rates!$A$7:$B$9,2)
A73 Register 9
B73 32,800
C73 5
D73 =B73*Rates!$B$2
E73 =(B73-D73)*VLOOKUP(C73,Rates!$A$7:$B$9,2)
A74 Oven 10
B74 15,100
C74 7
D74 =B74*Rates!$B$2
E74 =(B74-D74)*VLOOKUP(C74,Rates!$A$7:$B$9,2)
A75 Van 10
B75 27,300
C75 5
D75 =B75*Rates!$B$2
E75 =(B75-D75)*VLOOKUP(C75,Rates!$A$7:$B$9,2)
A76 Mixer 10
B76 28,100
C76 7
D76 =B76*Rates!$B$2
E76 =(B76-D76)*VLOOKUP(C76,Rates!$A$7:$B$9,2)
A77 Freezer 10
B77 33,900
C77 7
D77 =B77*Rates!$B$2
E77 =(B77-D77)*VLOOKUP(C77,Rates!$A$7:$B$9,2)
A78 Laptop 10
B78 24,900
C78 5
D78 =B78*Rates!$B$2
E78 =(B78-D78)*VLOOKUP(C78,Rates!$A$7:$B$9,2)
A79 Shelving 10
B79 36,600
C79 7
D79 =B79*Rates!$B$2
E79 =(B79-D79)*VLOOKUP(C79,Rates!$A$7:$B$9,2)
A80 Paving 10
B80 18,300
C80 15
D80 =B80*Rates!$B$2
E80 =(B80-D80)*VLOOKUP(C80,Rates!$A$7:$B$9,2)
A81 Register 10
B81 8,200
C81 5
D81 =B81*Rates!$B$2
E81 =(B81-D81)*VLOOKUP(C81,Rates!$A$7:$B$9,2)
A82 Total
D82 =SUM(D2:D81)
E82 =SUM(E2:E81)

[Sales]
A1 Week
B1 Receipts
C1 Cost of goods
D1 Gross profit
A2 Week 1
B2 70,000
C2 25,200
D2 =B2-C2
A3 Week 2
B3 81,100
C3 30,818
D3 =B3-C3
A4 Week 3
B4 82,500
C4 32,175
D4 =B4-C4
A5 Week 4
B5 69,400
C5 27,760
D5 =B5-C5
A6 Week 5
B6 82,300
C6 36,212
D6 =B6-C6
A7 Week 6
B7 76,400
C7 32,852
D7 =B7-C7
A8 Week 7
B8 70,100
C8 28,040
D8 =B8-C8
A9 Week 8
B9 65,100
C9 22,785
D9 =B9-C9
A10 Week 9
B10 71,700
C10 27,963
D10 =B10-C10
A11 Week 10
B11 89,800
C11 39,512
D11 =B11-C11
A12 Week 11
B12 72,100
C12 25,956
D12 =B12-C12
A13 Week 12
B13 76,900
C13 28,453
D13 =B13-C13
A14 Week 13
B14 74,800
C14 31,416
D14 =B14-C14
A15 Week 14
B15 61,300
C15 21,455
D15 =B15-C15
A16 Week 15
B16 78,200
C16 28,152
D16 =B16-C16
A17 Week 16
B17 74,600
C17 29,840
D17 =B17-C17
A18 Week 17
B18 60,900
C18 24,360
D18 =B18-C18
A19 Week 18
B19 74,700
C19 29,880
D19 =B19-C19-4000
A20 Week 19
B20 67,800
C20 27,798
D20 =B20-C20
A21 Week 20
B21 63,900
C21 24,921
D21 =B21-C21
A22 Week 21
B22 69,800
C22 29,316
D22 =B22-C22
A23 Week 22
B23 74,900
C23 27,713
D23 =B23-C23
A24 Week 23
B24 72,800
C24 29,848
D24 =B24-C24
A25 Week 24
B25 68,100
C25 27,240
D25 =B25-C25
A26 Week 25
B26 89,300
C26 31,255
D26 =B26-C26
A27 Week 26
B27 78,600
C27 27,510
D27 =B27-C27
A28 Week 27
B28 83,200
C28 30,784
D28 =B28-C28
A29 Week 28
B29 78,600
C29 31,440
D29 =B29-C29
A30 Week 29
B30 74,800
C30 32,912
D30 =B30-C30
A31 Week 30
B31 64,900
C31 27,258
D31 =B31-C31
A32 Week 31
B32 70,600
C32 28,946
D32 =B32-C32
A33 Week 32
B33 70,600
C33 25,416
D33 =B33-C33
A34 Week 33
B34 63,000
C34 22,050
D34 =B34-C34
A35 Week 34
B35 62,800
C35 23,236
D35 =B35-C35
A36 Week 35
B36 67,600
C36 29,744
D36 =B36-C36
A37 Week 36
B37 62,000
C37 26,660
D37 =B37-C37
A38 Week 37
B38 85,100
C38 37,444
D38 =B38-C38
A39 Week 38
B39 72,700
C39 29,080
D39 =B39-C39
A40 Week 39
B40 61,800
C40 22,248
D40 =B40-C40
A41 Week 40
B41 87,000
C41 33,930
D41 =B41-C41
A42 Week 41
B42 80,900
C42 30,742
D42 =B42-C42
A43 Week 42
B43 84,400
C43 32,072
D43 =B43-C43
A44 Week 43
B44 72,300
C44 30,366
D44 =B44-C44
A45 Week 44
B45 81,000
C45 34,020
D45 =B45-C45
A46 Week 45
B46 61,800
C46 23,484
D46 =B46-C46
A47 Week 46
B47 81,500
C47 34,230
D47 =B47-C47
A48 Week 47
B48 72,700
C48 29,807
D48 =B48-C48
A49 Week 48
B49 71,000
C49 29,820
D49 =B49-C49
A50 Week 49
B50 69,600
C50 24,360
D50 =B50-C50
A51 Week 50
B51 61,800
C51 24,102
D51 =B51-C51
A52 Week 51
B52 72,900
C52 27,702
D52 =B52-C52
A53 Week 52
B53 86,900
C53 33,022
D53 =B53-C53

[Loan]
A1 Month
B1 Opening principal
C1 Interest
D1 Payment
E1 Closing principal
A2 Jan
B2 480,000
C2 =B2*Rates!$B$3/12
D2 9,500
E2 =B2+C2-D2
A3 Feb
B3 =E2
C3 =B3*Rates!$B$3/12
D3 9,500
E3 =B3+C3-D3
A4 Mar
B4 =E3
C4 =B4*Rates!$B$3/12
D4 9,500
E4 =B4+C4-D4
A5 Apr
B5 =E4
C5 =B5*Rates!$B$3/12
D5 9,500
E5 =B5+C5-D5
A6 May
B6 =E5
C6 =B6*Rates!$B$3/12
D6 9,500
E6 =B6+C6-D6
A7 Jun
B7 =E6
C7 =B7*Rates!$B$3/12
D7 9,500
E7 =B7+C7-D7
A8 Jul
B8 =E7
C8 =B8*Rates!$B$3/12
D8 9,500
E8 =B8+C8-D8
A9 Aug
B9 =E8
C9 =B9*Rates!$B$3/12
D9 9,500
E9 =B9+C9-D9
A10 Sep
B10 =E9
C10 =B10*Rates!$B$3/12
D10 9,500
E10 =B10+C10-D10
A11 Oct
B11 =E10
C11 =B11*Rates!$B$3/12
D11 9,500
E11 =B11+C11-D11
A12 Nov
B12 =E11
C12 =B12*Rates!$B$3/12
D12 9,500
E12 =B12+C12-D12
A13 Dec
B13 =E12
C13 =B13*Rates!$B$3/12
D13 9,500
E13 =B13+C13-D13

[Payments]
A1 Quarter
B1 Estimated payment
C1 Paid to date
A2 Carried over
C2 3,100
A3 Q1
B3 70,000
C3 =C2+B3
A4 Q2
B4 70,000
C4 =C3+B4
A5 Q3
B5 70,000
C5 =C4+B5
A6 Q4
B6 70,000
C6 =C5+B6

[Return]
A1 Total income
B1 =SUM(Sales!D2:D53)
A2 Total deductions
B2 =Assets!D82+Assets!E82+SUM(Loan!C2:C13)
A3 Taxable income
B3 =MAX(0,B1-B2)
A4 Total tax
B4 =ROUND(B3*FederalRate,0)
A5 Amount owed
B5 =MAX(0,B4-Payments!C6)
A6 Overpayment
B6 =MAX(0,Payments!C6-B4)
