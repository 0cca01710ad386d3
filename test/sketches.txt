What each picture's name means, for look.py. Check by eye that a sketch shows what it's called.
The marks are # for the glaze's main color, + for its accent and . for its pale ground. If you
redraw a picture, look.py fails and prints its new sketch.

== bird


                           #   #
                             #  #
                              ###+++
                            #+++++++++
         ##                #++++++#+++####
         ####             #+++++++++++####
    ###########          #++++++++++++#
     ############      #++++++++++++++#
     #################.........#++++++
   ###########+++#.............#+++++#
          #####+++#............#+++++
                #++++#.......#+++++#
                  ++++++++++++++++
                     ++++++++++
                       #    #        +++#
                       #    #     #++++#
                  ##   #######   #####
                 ++++
                  #++++#
                      # #


== boat


                        ######
                        ###
                        # #
                        # ++#        +++#
                     ## # +++++#    #++++
                    #.# # +++++++#
                   #..# # ++++++++#
                  ....# # ++++++++++
                #.....# # +++++++++++
               .......# # +++++++++++#
             .........# # ++++++++++++#
          ############# # #############
                        #
      #####################################
       ########..######..######..#########
         ###############################
           ##########################





== butterfly



                  #           #
                      #
      #++++++++#         #       +++++++++
     #++++...+++++     ##     #++++...#++++
    #+++#.###.#++++#  ####  #++++#..##..#++#
     +++..###..++++++ #### #+++++#..##..#++#
     #+++#...#++++++++#####+++++++#....#++#
       ++++++++++##+++####+++##++++++++++#
         #++++++++++++####++++++++++++#
              ###+++++####++++++###
            ########################
          ############################
         ##############################
         ####....##### ## #####.....####
        ####.....####  ##  ####.....####
         ###########        ###########
          #########           ########
              #                  ##



== fish


                             #..#
                             #..#
                                   #..#

                    #######             #
                   ##########++         ##
    ##            ##+++++++++++++#.##
     ####       ++++++++++#+++++#.....##
     ######  #+++++++++++++#++++#....#...#
     #######+++++#++++#+++++++++.....#.....#
     #######+++++#++++#+++#+++++...........#
     ######  #+++++++++++++#++++..........
     ####      #++++++++++#+++++#......#
    ###           #++++++++#+++++#..##
                    #####+++++++#
                      ####






== flower


             #      +++  +++#     #
            ######+++++++++++++#####
            #####++++++++++++++#####
         #++++++#++++++++++++++#++++++#
        #+++++++++++++++++++++++++++++++
       #+++++++++++#++++++++++++++++++++#
      ++++++++++++++#+++#+++#+++#+++++++++#
     #++++++++++++++##....##+++#+++++++++++
     #+++++++++++++#....#...#+#+++++++++++#
   #####++++++++++#....#+....#+++++++++++####
   #####++++++++++#....++....#++++++++++######
     #+++++++++++++#.#..#.#..#++++++++++++#
     #+++++++++++#++##....##+++#+++++++++++
     #++++++++++++++#++++++##+++++++++++++#
       #+++++++++++#+++++++++++++++++++++
        #+++++++++#+++++++++++++++++++++#
         #++++++#++++++++++++++#+++++++
            #####++++++++++++++#####
            #####++++++++++++++#####
             ##    #+++++++++#    #


== sun

                        #
                       ##
           #      +#  ####  #+#     #
            ###  #+++######++++  ###
             #####+++######+++######
        #+   ######++++++++++#######  +#
         #++++##++++++++++++++++##+++++
          #++#++++++++++++++++++++#++##
     ########++++++++++++++++++++++########
        ####+++++++##++++++###++++++####
      #++++#++++++++++++++++++++++++#+++++
      +++++#+++...+++++++++++++..+++#+++++#
        ####+++...++++++++++++...+++####
      #######++++++#+++++++++++++++########
    ###   ####++++++++++++++++++++#++##  ####
         #++++##+++++++++++++++++#++++#
        #+++ #####++++++++++++##### +++#
             #####+++######+++######
            ###  #+++######++++  ###
           ##    #++  ####  #+#    ##
                       ##
                        #

== tree


                #++++++++++++++#
               ++++++++++++++++++#
         #+++++++..#+++++++++..#++++++#
        #+++++++#..#++++++++#..#+++++++#
        #++++++++++#++++#+++++++++++++++#
       #+++++++++++##+++#+++#++++++++++++#
     #++++...+++++++##++#++#+++++++#..#+++#
    #+++++##++++++++++#####+++++++++##+++++#
     ++++++++++#+++++++##+++++++##+++++++++#
      ++++++++++##+++++##+++++##++++++++++#
      #+++...++++++##++##++###+++++#..#++#
       #++#.#+++++++++####++++++++++##+++
        #++++++++++++++##+++++++++++++++
                ++++++####++++++
                       ###
                      ####
                      ####
                     ######
            ####   ##########    # #



== turtle

                      ####
                     #######
                    ########
                    ########
                    ########
          ####     .....#....#    ####
       ##########...#++##++##..###########
     ##########..#++++++#+++++#..##########
    ##########.##++++++##++++++##.##########
   ###       ..#++#+#......#+#++#..#       ##
            #..++++#........#++++#.#
            #. ++++#........#++++#.
            #..++++#........#++++#.#
             ..#+##++#....#+++#+#..#
              #.#++++++##++++++#.##
              #...#+++++#+++++#..#
             ####...#++###+#...#####
           #########....#...#########
          ########    ####    ########
           ####        ##        #####
                        #


