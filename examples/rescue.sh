#!/bin/sh
############################################################
#              _____ _____ _     _____ _____               #
#             |  _  |_   _| |   |  _  |  ___|              #
#             | |_| | | | | |   | |_| | |___               #
#             |  _  | | | | |   |  _  |___  |              #
#             | | | | | | | |___| | | |___| |              #
#             |_| |_| |_| |_____|_| |_|_____|              #
#                                                          #
############################################################

echo " _____ _____ _     _____ _____     _____   _____ _____ _____ _   _ _____ "
echo "|  _  |_   _| |   |  _  |  ___|   |  _  | |  ___|  ___|  ___| | | |  ___|"
echo "| |_| | | | | |   | |_| | |___    | |_| |_| |_  | |___| |   | | | | |_   "
echo "|  _  | | | | |   |  _  |___  |   |  ___  |  _| |___  | |   | | | |  _|  "
echo "| | | | | | | |___| | | |___| |   | |   | | |___ ___| | |___| |_| | |___ "
echo "|_| |_| |_| |_____|_| |_|_____|   |_|   |_|_____|_____|_____|_____|_____|"

#  _____ _____ _     _____ _____     _____ _____ _____
# |  _  |_   _| |   |  _  |  ___|   |___  |  _  |  _  |
# | |_| | | | | |   | |_| | |___       _| | | | | | | |
# |  _  | | | | |   |  _  |___  |     |_  | | | | | | |
# | | | | | | | |___| | | |___| |    ___| | |_| | |_| |
# |_| |_| |_| |_____|_| |_|_____|   |_____|_____|_____|
#
echo 'Checking the disks...'
