∏&á:âa |Ìsª 9'$"t'Oz∂âó7∂Ã¢ù›