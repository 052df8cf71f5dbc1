­ŽD®4Í;E¼·0Ôf/¨Ï´ÿù/Ñ*FY#ò„›AeRó