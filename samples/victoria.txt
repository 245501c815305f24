                       Surf Coast, first week of June 2019
    4 +--------------------------------------------------------------------+
      |          +           +          +           +          +           |
      |                                               Bells Beach    A     |
      |                                A                  Jan Juc    B     |
    3 |-+                        A                                       +-|
      |                                     A                              |
      |                     A          B                                   |
      |                          B                A                        |
    2 |-+             A                     B                            +-|
      |          B          B                           B                  |
      B     A                                     B          B             |
      A     B         B                                      A     B       |
    1 |-+                                                          A     +-|
      |                                                                    |
      |                                                                    |
      |          +           +          +           +          +           |
    0 +--------------------------------------------------------------------+
    01/06      02/06       03/06      04/06       05/06      06/06       07/06
