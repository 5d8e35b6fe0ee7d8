Ana                                         you  employer
  Pad thai                                $1.46    $12.84
  Spring rolls (1 of 2 missing)           $0.14     $1.15
    after a concession of                 $0.14     $1.20
  Delivery                                $0.05     $0.45
  Tip                                     $1.67     $0.00
  Total                                   $3.32    $14.44
  Charged at checkout                     $3.72    $18.00
  Refund                                  $0.40     $3.56

Ben                                         you  employer
  Pad thai                                $0.00    $14.30
  Lager                                   $6.40     $0.00
  Delivery                                $0.00     $0.50
  Tip                                     $1.67     $0.00
  Total                                   $8.07    $14.80

Cho                                         you  employer
  Pad thai                                $0.00    $14.30
  Delivery                                $0.00     $0.50
  Tip                                     $1.67     $0.00
  Total                                   $1.67    $14.80

Dev                                         you  employer
  Green curry                             $4.21    $11.51
  Mango rice                              $2.24     $6.13
  Delivery                                $0.14     $0.36
  Tip                                     $1.67     $0.00
  Total                                   $8.26    $18.00

Eli                                         you  employer
  Green curry                             $0.00    $15.72
  Delivery                                $0.00     $0.50
  Tip                                     $1.67     $0.00
  Total                                   $1.67    $16.22

Fay                                         you  employer
  Crispy duck (got Basil chicken)         $5.60    $10.66
  Spring rolls (1 of 2 missing)           $0.45     $0.84
    after a concession of                 $0.46     $0.87
  Delivery                                $0.17     $0.33
  Tip                                     $1.67     $0.00
  Total                                   $7.89    $11.83
  Charged at checkout                    $11.11    $18.00
  Refund                                  $3.22     $6.17

Gus                                         you  employer
  Tofu laksa (1 of 1 missing)             $0.00     $0.00
  Lager                                   $6.40     $0.00
  Delivery                                $0.00     $0.50
  Tip                                     $1.67     $0.00
  Total                                   $8.07     $0.50
  Charged at checkout                     $8.07    $14.06
  Refund                                  $0.00    $13.56

Hana                                        you  employer
  Fried rice                              $0.00    $12.31
  Delivery                                $0.00     $0.50
  Tip                                     $1.67     $0.00
  Total                                   $1.67    $12.81

Ivo                                         you  employer
  Fried rice                              $0.00    $12.31
  Delivery                                $0.00     $0.50
  Tip                                     $1.66     $0.00
  Total                                   $1.66    $12.81

Jo                                          you  employer
  Fried rice                              $0.00    $12.31
  Delivery                                $0.00     $0.50
  Tip                                     $1.66     $0.00
  Total                                   $1.66    $12.81

Kim                                         you  employer
  Fried rice                              $0.00    $12.33
  Delivery                                $0.00     $0.50
  Tip                                     $1.66     $0.00
  Total                                   $1.66    $12.83

Lee                                         you  employer
  Fried rice                             $12.32     $0.00
  Spring rolls (1 of 2 missing)           $1.29     $0.00
    after a concession of                 $1.33     $0.00
  Delivery                                $0.49     $0.00
  Tip                                     $1.66     $0.00
  Total                                  $15.76     $0.00
  Charged at checkout                    $19.72     $0.00
  Refund                                  $3.96     $0.00

Cold spring rolls: $4.00 given, $0.00 unused
Charged at checkout: $234.08
Final bill:          $203.21
