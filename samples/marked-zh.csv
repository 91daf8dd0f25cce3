id,needs_review,translation
flood-1,no,"<b>切勿驾车穿越洪水。</b>如在洪水或暴风雨中需要帮助，请拨打<a href=""tel:132500"">132500</a>联系SES。"
flood-2,no,"如果您住在<b>利斯莫尔</b>，请收拾好<a href=""https://example.org/kit"">应急包</a>，并在<b>下午6点之前离开</b>。"
fire-1,yes,"遇到危及生命的紧急情况，<b>请拨打<a href=""tel:000"">三个零（000）</a></b>。请勿来电查询<b>路况</b>。"
water-1,no,为每人储备10升水。洪水过后，饮用前请将<b>自来水煮沸</b>。
storm-1,yes,"<b>留在室内</b>，远离窗户。请访问<a href=""https://www.bom.gov.au"">bom.gov.au</a>查看警报。"
